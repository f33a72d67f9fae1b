// The inquiry's table and its answers, which come from the towns' cards and the reruns.
import ./report { TownReport }
import ./rules/rerun { Finding }
import ./rules/suspects { Suspect }
import ./rules/towns { Town }

// What a suspect did to a town. `homes` is how many more were lost than in the rerun.
pub data Entry { meters: Int, homes: Int = 0 }

pub type Culprit = suspect(row: Size, loss: Int) | together(loss: Int) | nobody

// `findings` has one for each suspect, once its rerun is done.
pub type Inquiry {
  pub readonly cards: List<TownReport>,
  pub readonly suspects: List<Suspect>,
  pub readonly findings: List<Finding?>,
}
  claim @findings.size == @suspects.size

pub fn Inquiry.new(take cards: List<TownReport>, take suspects: List<Suspect>) -> Inquiry {
  Inquiry { findings: List.filled(suspects.size, none), cards, suspects }
}

pub fn Inquiry.record(edit self, row: Size, take finding: Finding) { @findings[row] = finding }

pub fn Inquiry.is_done(self) -> Bool { @findings.all(finding => finding is not none) }

// ## The table

pub fn Inquiry.entry(self, row: Size, town: Town) -> Entry? {
  claim match @findings[row] {
    some(found) => result is some(entry)
      and entry.meters == @in_all(town) - report.whole_meters(found.gains[Int(town)])
      and entry.homes == @cards[Int(town)].homes_lost - found.homes_lost[Int(town)]
    none => result is none
  }

  (card, found) = (@cards[Int(town)], try @findings[row])
  Entry {
    meters: card.gain - report.whole_meters(found.gains[Int(town)]),
    homes: card.homes_lost - found.homes_lost[Int(town)],
  }
}

pub fn Inquiry.in_all(self, town: Town) -> Int { @cards[Int(town)].gain }

// A town's meters for each suspect, and those that are left over.
pub data Column { meters: List<Int>, together: Int }

pub fn Inquiry.column(self, town: Town) -> Column? {
  claim (result is not none) == @is_done()

  // The entries that are shown, and "Together", add up exactly to the card.
  claim if result is some(column) {
    column.meters.size == @suspects.size
      and column.meters.sum() + column.together == @cards[Int(town)].gain
      and every row in 0..@suspects.size { @entry(row, town)?.meters == column.meters[row] }
  }

  var meters = List<Int>()
  for row in 0..@suspects.size { meters.push((try @entry(row, town)).meters) }
  Column { together: @in_all(town) - meters.sum(), meters }
}

pub fn Entry.toll(self) -> Text? {
  if @homes == 0 { return none }
  "{if @homes > 0 { "cost" } else { "saved" }} {@homes.abs().with_noun("home", "homes")}"
}

// ## On the map

// A rerun that takes the ghost's place, with the cards as they read against it.
pub data StandIn { row: Size, suspect: Suspect, heights: List<F32>, cards: List<TownReport> }

pub fn Inquiry.stand_in(self, row: Size) -> StandIn? {
  heights = (try @findings[row]).heights
  StandIn { row, suspect: @suspects[row], heights, cards: try @cards_without(row) }
}

fn Inquiry.cards_without(self, row: Size) -> List<TownReport>? {
  var cards = List<TownReport>()
  for town in Town.all {
    (entry, lost) = (try @entry(row, town), @cards[Int(town)].homes_lost)
    cards.push(TownReport {
      town,
      gain: entry.meters,
      homes_lost: lost,
      homes_lost_anyway: lost - entry.homes,
    })
  }

  cards
}

// ## The answers

pub fn Column.culprit(self) -> Culprit {
  spec is_together = @meters.sum() + @together < 0
    and @together < 0
    and every meters in @meters { @together < meters }
  claim match result {
    :together(loss) => is_together and loss == -@together
    :suspect(row, loss) => not is_together
      and row < @meters.size
      and loss == -@meters[row]
      and every other, meters in @meters {
        if other < row { meters > -loss } else { meters >= -loss }
      }
    :nobody => not is_together and every meters in @meters { meters >= 0 }
  }

  // No suspect is blamed that did the town no harm, and a town that has lost is never told
  // "Nobody".
  claim if result is :suspect(row, _) { @meters[row] < 0 }
  claim if @meters.sum() + @together < 0 { result is not :nobody }

  var culprit = Culprit.nobody, worst = 0
  for row, meters in @meters {
    invariant match culprit {
      :suspect(blamed, loss) => blamed < row
        and @meters[blamed] == worst
        and loss == -worst
        and worst < 0
        and every earlier in @meters[..blamed] { earlier > worst }
      :together(_) => false
      :nobody => worst == 0
    }

    if meters < worst { (culprit, worst) = (:suspect(row, -meters), meters) }
  }

  if @meters.sum() + @together < 0 and @together < worst { :together(-@together) } else { culprit }
}

pub fn Inquiry.answer(self, town: Town) -> Text? {
  match (try @column(town)).culprit() {
    :suspect(row, loss) => "{@suspects[row].name} took {loss} m from {town.label}."
    :together(loss) => "The works together took {loss} m from {town.label}."
    :nobody => "Nobody took {town.label}'s beach."
  }
}
