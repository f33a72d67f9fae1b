import random
import ./coast { Coast, load }
import ./geography
import ./grid { cell_at }
import ./lots { Lot, target_at }
import ./pile { Pile }
import ./weather { Swell }
import ./works { Work }

const kept = Lot { color: :pink, number: 1 }
const slip = Lot { color: :pink, number: 2 }

fn Coast.pass_days(edit self, days: Int) {
  for _ in 0..days { @pass_day(Swell { slant: 32, energy: 700 }) }
}

fn Coast.pink_between(self, west: Int, east: Int) -> Int {
  var grains = 0
  for cell, pile in @sand.cells {
    if west <= cell % grid.columns < east { grains += pile.pink }
  }

  grains
}

fn Coast.wall_off(edit self, x: F32) {
  @build(Work { kind: :wall, from: vec2(x, 48), to: vec2(x, 24) })
}

test "a lot that's taken back at once leaves the coast as it was, even among sand of its color" (
  places: [(u8, u8); 3],
) {
  var coast = Coast()
  _ = coast.tip_load(target_at(vec2(60, 35)), kept)
  coast.pass_days(2)
  before = copy coast
  for (x, y) in places {
    _ = coast.tip_load(target_at(vec2(50 + F32(x) / 12, 25 + F32(y) / 12)), slip)
  }

  expect coast != before
  coast.take_back(slip)
  expect coast == before
}

test "sand that has drifted, even past an end, is all taken back, and a distant lot is left alone" {
  x = each(100, 190)
  var coast = Coast()
  _ = coast.tip_load(target_at(vec2(30, 35)), kept)
  _ = coast.tip_load(target_at(vec2(F32(x), geography.shore_at(F32(x)))), slip)
  coast.pass_days(200)
  before = copy coast
  expect (before.sand.past_ends.pink > 0) == (x == 190)

  coast.take_back(slip)
  expect coast.sand.quarry.pink == Coast().sand.quarry.pink - load
  expect coast.pink_between(0, 70) == load and coast.sand.past_ends.pink == 0
  for cell, pile in coast.sand.cells {
    expect pile == Pile { ..before.sand.cells[cell], pink: pile.pink }
  }
}

test "two lots that have mixed each give back as much as they brought" {
  var coast = Coast()
  for lot in [kept, slip, slip] { _ = coast.tip_load(target_at(vec2(60, 35)), lot) }
  coast.pass_days(100)
  coast.take_back(slip)
  coast.take_back(slip)
  expect coast.pink_between(0, grid.columns) == load
  coast.take_back(kept)
  expect coast.sand.quarry == Coast().sand.quarry
}

test "a wall keeps the sand that was under it before a lot came" {
  var coast = Coast()
  _ = coast.tip_load(target_at(vec2(60, 35)), kept)
  coast.wall_off(60)
  buried = coast.pink_between(59, 61)
  _ = coast.tip_load(target_at(vec2(62, 35)), slip)
  coast.pass_days(100)
  coast.take_back(slip)
  expect buried > 0 and coast.pink_between(59, 61) == buried
  expect coast.sand.quarry.pink == Coast().sand.quarry.pink - load
}

test "a lot is dug out from under a wall that was put back on top of it" {
  (x, days) = each((60, 0), (66, 100))
  var coast = Coast()
  _ = coast.tip_load(target_at(vec2(60, 35)), slip)
  coast.pass_days(days)
  coast.wall_off(F32(x))
  expect coast.pink_between(x - 1, x + 1) > 0
  coast.take_back(slip)
  expect coast.sand.quarry == Coast().sand.quarry
}

// No sand gets round a wall this long, so each side has only its own lot's. Near an end of the map,
// some of one lot goes past it.
test "a lot is all taken back from its own side of a wall, at any angle and in any swell" (
  slant: weather.Slant,
  seed: u32,
) {
  set_time_limit(10m)
  var coast = Coast(), dice = random.new(seed)
  x = F32([9, 60, 100, 183][dice.below(4)])
  (foot, along) = (vec2(x, geography.shore_at(x)), vec2(F32(dice.between(-8, 8)), -20))
  coast.build(Work { kind: :wall, from: foot - along, to: foot + along })
  slip_side = F32(dice.below(2) * 2 - 1)
  for (lot, side) in [(kept, -slip_side), (slip, slip_side)] {
    for _ in 0..3 {
      spot = x + side * F32(dice.between(3, 8))
      _ = coast.tip_load(target_at(vec2(spot, geography.shore_at(spot))), lot)
    }
  }

  for _ in 0..dice.between(1, 60) { coast.pass_day(Swell { slant, energy: 700 }) }
  before = copy coast
  coast.take_back(slip)
  for cell, pile in coast.sand.cells {
    east_of_wall = (grid.center_of(cell) - foot).dot(vec2(-along.y, along.x))
    expect pile.pink == if east_of_wall * slip_side > 0 { 0 } else { before.sand.cells[cell].pink }
  }
}

test "sand that has drifted round a short wall is taken back last" {
  var coast = Coast()
  coast.build(Work { kind: :wall, from: vec2(63, 48), to: vec2(63, 35) })
  for lot in [kept, slip] { _ = coast.tip_load(target_at(vec2(60, 36)), lot) }
  coast.pass_days(100)
  behind_wall = cell_at(65, 36)
  drifted = coast.sand.cells[behind_wall].pink
  coast.take_back(slip)
  expect drifted > 0 and coast.sand.cells[behind_wall].pink == drifted
  coast.take_back(kept)
  expect coast.sand.quarry == Coast().sand.quarry
}

test "the trucks' side is dug first, then across a wall, then under one, each from the nearest" {
  built = [F32(60), 63].map(x => Work { kind: :wall, from: vec2(x, 48), to: vec2(x, 24) })
  (covers, walls) = (works.covers_of(built), Walls(built))
  sources = [20, 30, 90, 70, 60, 63].map(column => Source.cell(cell_at(column, 35)))
  ranks = sources.map(source => rank_of(source, [vec2(58, 35)], covers, walls))
  expect ranks.map(rank => rank.turn) == [1, 1, 2, 2, 3, 4]
  expect ranks.sorted() == [1, 0, 3, 2, 4, 5].map(k => ranks[k])
}
