import shading { vec2 }
import ./world { World, cards, story_on, pass_days, tip_at_once }

// ## The cards

// Each load makes an island of 1,200 square meters. Last Haven has 660 meters of shore, and the
// others have 420.
test "each town's card has its own gain, to the nearest meter" {
  var world = World()
  for x in [50, 90, 98, 106, 114, 150] { _ = tip_at_once(edit world, :pink, vec2(F32(x), 10)) }
  expect cards(world) == [0, 3, 11, 2]
}

test "a town's history has the gain of the day that it was noted, even in the middle of a frame" {
  var daily = World.from_story(:first_wall), hurried = World.from_story(:first_wall)
  pass_days(edit daily, days_between_notes)
  for _ in 0..7 { pass_days(edit hurried, 9) }
  expect hurried.report().towns[0].history == [0, daily.snapshot.gains[0]]
}

test "a town's history lets go of its oldest gains" {
  var trends = Trends { notes: List.filled_by(notes_kept, k => List.filled(4, F32(k + 1))) }
  snapshot = engine.start().snapshot()
  trends.note(0, snapshot.gains)
  history = Report(snapshot, [], trends, Weather()).towns[0].history
  expect history.size == notes_kept and history.first() == 2 and history.last() == 0
}

fn verdict_on(gains: [Int]) -> Text {
  verdict(Town.all.map(town => TownReport { town, gain: gains[Int(town)] }))
}

expect verdict_on([0, 0, 0, 0]) == "Nobody has, so far."

expect verdict_on([3, -4, -9, 7])
  == "Netherby has lost 9 m of beach, and Last Haven has gained 7 m."

expect verdict_on([0, -4, 0, 0]) == "Middlewick has lost 4 m of beach, and no town has gained any."
expect verdict_on([2, 0, 0, 0]) == "Upton has gained 2 m of beach, and no town has lost any."
expect [4, 0, -12].map(signed_meters) == ["+4 m", "0 m", "−12 m"]
expect TownReport { town: :upton }.toll() is none

expect TownReport { town: :upton, homes_lost: 1, homes_lost_anyway: 3 }.toll()
  == "1 home lost (ghost: 3)"

// ## The sand's figures

test "the ledger's lines add up, though each is a cubic meter and a half" {
  lines = ledger_lines(Tally { beaches: 3000, offshore: 3000, past_ends: 3000, quarry: 3000 })
  expect lines.map(line => line.cubic_meters) == [1, 2, 1, 2, 6]
}

test "each line of the ledger has its own place's sand" {
  lines = ledger_lines(Tally { beaches: 2000, offshore: 40_000, past_ends: 600_000, quarry: 0 })
  expect lines.map(line => "{line.label}: {line.cubic_meters}") == [
    "Beaches and land: 1",
    "Offshore: 20",
    "Past the ends: 300",
    "In the quarry: 0",
    "Total: 321",
  ]
}

test "the sand's figures add up to the first day's total after ten years of three walls" {
  set_time_limit(10m)
  lines = ledger_lines(story_on(:wall_war, 3650).report().tally)
  expect lines.map(line => line.cubic_meters)
    == [3_526_503, 100_944, 9_838_632, 1_080_000, 14_546_079]
}
