// The figures that the page shows beside the map.
import ./rules/pile { grains_per_cubic_meter }
import ./rules/sand { Tally }
import ./rules/towns { Town }

// `gain` is in meters of shore, against the ghost. `history` has its past values, oldest first.
pub data TownReport {
  key town: Town,
  gain: Int = 0,
  history: List<F32> = [],
  homes_lost: Int = 0,
  homes_lost_anyway: Int = 0,
}

pub data Report {
  towns: List<TownReport> = Town.all.map(town => TownReport { town }),
  tally: Tally = Tally {},
  day: Int = 0,
  is_stormy: Bool = false,
}

pub fn whole_meters(gain: F32) -> Int { gain.round().to_int_clamped() }

pub fn signed(number: Int) -> Text {
  if number > 0 { "+{number}" } else if number < 0 { "−{-number}" } else { "0" }
}

pub fn signed_meters(meters: Int) -> Text { "{signed(meters)} m" }

pub fn TownReport.toll(self) -> Text? {
  if @homes_lost == 0 and @homes_lost_anyway == 0 { return none }
  "{@homes_lost.with_noun("home", "homes")} lost (ghost: {@homes_lost_anyway})"
}

// Names the town that has done worst out of the works, and the one that has done best.
pub fn verdict(reports: [TownReport]) -> Text {
  loser = copy reports.filter(report => report.gain < 0).min_by(report => report.gain)
  winner = copy reports.filter(report => report.gain > 0).max_by(report => report.gain)
  match (loser, winner) {
    (some(lost), some(won)) => "{lost.town.label} has lost {-lost.gain} m of beach, and {won.town.label} has gained {won.gain} m."
    (some(lost), none) =>
      "{lost.town.label} has lost {-lost.gain} m of beach, and no town has gained any."
    (none, some(won)) =>
      "{won.town.label} has gained {won.gain} m of beach, and no town has lost any."
    (none, none) => "Nobody has, so far."
  }
}

pub data LedgerLine { key label: Text, cubic_meters: Int }

// It's the running total that's rounded, so that the lines always add up to the last one.
pub fn ledger_lines(tally: Tally) -> List<LedgerLine> {
  spec places = [tally.beaches, tally.offshore, tally.past_ends, tally.quarry]
  claim result.size == 5 and result[4].cubic_meters == places.sum() / grains_per_cubic_meter
  claim result[..4].sum(line => line.cubic_meters) == result[4].cubic_meters

  // No line is out by as much as a cubic meter.
  claim every k in 0..4 {
    (result[k].cubic_meters * grains_per_cubic_meter - places[k]).abs() < grains_per_cubic_meter
  }

  parts = [
    ("Beaches and land", tally.beaches),
    ("Offshore", tally.offshore),
    ("Past the ends", tally.past_ends),
    ("In the quarry", tally.quarry),
  ]

  var lines = List<LedgerLine>(), grains = 0, shown = 0
  for (label, part) in parts {
    grains += part
    cubic_meters = grains / grains_per_cubic_meter - shown
    shown += cubic_meters
    lines.push(LedgerLine { label, cubic_meters })
  }

  lines + [LedgerLine { label: "Total", cubic_meters: shown }]
}
