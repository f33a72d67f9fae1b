// The figures that the page shows beside the map.
import ./buildings { Building }
import ./engine { Snapshot }
import ./rules/pile { grains_per_cubic_meter }
import ./rules/sand { Tally }
import ./rules/towns { Town }
import ./rules/weather { Weather }

// Each town's gain is noted every two months, and kept for about twenty years.
pub const days_between_notes = 60
const notes_kept = 120

// Each note has the four towns' gains, and the oldest is first.
pub type Trends { notes: List<List<F32>> = [] }

pub fn Trends.new() -> Trends { Trends {} }

pub fn Trends.note(edit self, day: Int, gains: [F32]) {
  if day % days_between_notes == 0 { @notes.push(gains) }
  if @notes.size > notes_kept { _ = @notes.remove(0) }
}

// `gain` is in meters of shore, against the ghost. `history` has its past values, oldest first.
pub data TownReport {
  key town: Town,
  gain: Int = 0,
  history: List<F32> = [],
  homes_lost: Int = 0,
  homes_lost_anyway: Int = 0,
}

pub data Report {
  towns: List<TownReport> = Town.all.map(town => TownReport { town }),
  tally: Tally = Tally {},
  day: Int = 0,
  is_stormy: Bool = false,
}

// It has the snapshot's sand, and a card for each town, in order.
pub spec fn Report.is_true_to(self, snapshot: Snapshot, buildings: [Building]) -> Bool {
  @tally == snapshot.tally
    and @towns.size == Town.all.size
    and every k, card in @towns { card.town == Town.all[k] and card.is_toll_right(buildings) }
}

// A town's card counts the fallen homes of that town, on each coast, and no beach huts.
spec fn TownReport.is_toll_right(self, buildings: [Building]) -> Bool {
  @homes_lost
      == buildings.count(building => building.is_home_in(@town) and building.fell_at is not none)
    and @homes_lost_anyway
      == buildings.count(building => building.is_home_in(@town) and building.fell_on_ghost)
}

pub fn Report.new(
  snapshot: Snapshot,
  buildings: [Building],
  trends: Trends,
  weather: Weather,
) -> Report {
  Report {
    towns: Town.all.map(town => card_of(town, snapshot, buildings, trends)),
    tally: snapshot.tally,
    day: weather.day,
    is_stormy: weather.is_stormy(),
  }
}

fn card_of(town: Town, snapshot: Snapshot, buildings: [Building], trends: Trends) -> TownReport {
  claim result.town == town and result.is_toll_right(buildings)

  homes = buildings.filter(building => building.town == town and building.use == :home)
  TownReport {
    town,
    gain: whole_meters(snapshot.gains[Int(town)]),
    history: trends.notes.map(gains => gains[Int(town)]),
    homes_lost: homes.count(home => home.fell_at is not none),
    homes_lost_anyway: homes.count(home => home.fell_on_ghost),
  }
}

pub fn whole_meters(gain: F32) -> Int { gain.round().to_int_clamped() }

pub fn signed(number: Int) -> Text {
  if number > 0 { "+{number}" } else if number < 0 { "−{-number}" } else { "0" }
}

pub fn signed_meters(meters: Int) -> Text { "{signed(meters)} m" }

pub fn TownReport.toll(self) -> Text? {
  if @homes_lost == 0 and @homes_lost_anyway == 0 { return none }
  "{@homes_lost.with_noun("home", "homes")} lost (ghost: {@homes_lost_anyway})"
}

// Names the town that has done worst out of the works, and the one that has done best.
pub fn verdict(reports: [TownReport]) -> Text {
  loser = copy reports.filter(report => report.gain < 0).min_by(report => report.gain)
  winner = copy reports.filter(report => report.gain > 0).max_by(report => report.gain)
  match (loser, winner) {
    (some(lost), some(won)) => "{lost.town.label} has lost {-lost.gain} m of beach, and {won.town.label} has gained {won.gain} m."
    (some(lost), none) =>
      "{lost.town.label} has lost {-lost.gain} m of beach, and no town has gained any."
    (none, some(won)) =>
      "{won.town.label} has gained {won.gain} m of beach, and no town has lost any."
    (none, none) => "Nobody has, so far."
  }
}

pub data LedgerLine { key label: Text, cubic_meters: Int }

// It's the running total that's rounded, so that the lines always add up to the last one.
pub fn ledger_lines(tally: Tally) -> List<LedgerLine> {
  spec places = [tally.beaches, tally.offshore, tally.past_ends, tally.quarry]
  claim result.size == 5 and result[4].cubic_meters == places.sum() / grains_per_cubic_meter
  claim result[..4].sum(line => line.cubic_meters) == result[4].cubic_meters

  // No line is out by as much as a cubic meter.
  claim every k in 0..4 {
    (result[k].cubic_meters * grains_per_cubic_meter - places[k]).abs() < grains_per_cubic_meter
  }

  parts = [
    ("Beaches and land", tally.beaches),
    ("Offshore", tally.offshore),
    ("Past the ends", tally.past_ends),
    ("In the quarry", tally.quarry),
  ]

  var lines = List<LedgerLine>(), grains = 0, shown = 0
  for (label, part) in parts {
    grains += part
    cubic_meters = grains / grains_per_cubic_meter - shown
    shown += cubic_meters
    lines.push(LedgerLine { label, cubic_meters })
  }

  lines + [LedgerLine { label: "Total", cubic_meters: shown }]
}
