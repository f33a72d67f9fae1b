import random
import shading { vec2 }
import ./grid { cell_at }
import ./works { Work }

fn after(days: Int, slant: weather.Slant, energy: sand.Energy) -> Coast {
  var coast = Coast()
  for _ in 0..days { coast.pass_day(Swell { slant, energy }) }
  coast
}

fn Coast.dry_cells_in(self, column: Int, rows: Int) -> Int {
  List.filled_by(rows, row => @sand.cells[cell_at(column, row)]).count(pile => pile.is_dry())
}

test "a flat calm moves nothing" { expect after(3, 30, 0).sand == Coast().sand }

test "a swell from the west grows the spit across the bay, and one from the east doesn't" {
  expect Coast().dry_cells_in(144, 55) == 0
  expect after(400, -32, 500).dry_cells_in(144, 50) == 0

  coast = after(400, 32, 500)
  expect coast.dry_cells_in(144, 50) >= 2
  lagoon = cell_at(140, 55)
  expect not coast.sand.cells[lagoon].is_dry() and coast.waves.energy[lagoon] < 100
}

test "a storm drags the beach offshore, and fair weather brings it back" {
  var coast = after(100, 0, 400)
  offshore = cell_at(60, 31)
  before = coast.sand.cells[offshore].total()
  for _ in 0..100 { coast.pass_day(Swell { slant: 0, energy: 1000 }) }
  stormy = coast.sand.cells[offshore].total()
  for _ in 0..200 { coast.pass_day(Swell { slant: 0, energy: 400 }) }
  expect stormy > before * 3 / 2 and stormy > coast.sand.cells[offshore].total() * 3 / 2
}

test "a column's land is its dry cells, give or take the water's edge" {
  coast = Coast()
  for column in 0..grid.columns {
    expect (coast.land_in(column) - F32(coast.dry_cells_in(column, grid.rows))).abs() < 1
  }
}

test "the shoreline holds still from one day of a storm to the next" {
  var coast = after(100, 32, sand.storm_energy)
  before = coast.sand.cells.map(pile => pile.is_dry())
  coast.pass_day(Swell { slant: 32, energy: sand.storm_energy })
  var changed = 0
  for cell, pile in coast.sand.cells {
    if pile.is_dry() != before[cell] { changed += 1 }
  }

  expect changed < 20
}

// The most that any cell goes up, down and up again on three days in a row, or the other way round.
// A cell that only turns once has just had the crest of a bar go by.
fn Coast.worst_seesaw(take self, swell: Swell, days: Int) -> Int {
  var changes = List.filled(cell_count, (0, 0)), worst = 0
  for _ in 0..days {
    before = @sand.cells.map(pile => pile.total())
    @pass_day(swell)
    for cell, pile in @sand.cells {
      (first, second) = changes[cell]
      third = pile.total() - before[cell]
      if first * second < 0 and second * third < 0 {
        worst = max(worst, min(first.abs(), min(second.abs(), third.abs())))
      }

      changes[cell] = (second, third)
    }
  }

  worst
}

// A day that moves too much sand overshoots, and each day after it overshoots by more. The worst
// storm moves the most.
test "a steady storm never sets a cell seesawing, whatever has been built" (
  slant: weather.Slant,
  kind: works.Kind,
  from: Cell,
  to: Cell,
) {
  set_time_limit(10m)
  var coast = Coast()
  work = Work { kind, from: grid.center_of(from), to: grid.center_of(to) }
  coast.build(work)
  expect coast.worst_seesaw(Swell { slant, energy: sand.storm_energy }, 120) < pile.full / 20
}

test "a bar that a storm drives along a wall doesn't set the cells seesawing" {
  var coast = Coast()
  wall = Work { kind: :wall, from: vec2(187.5, 79.5), to: vec2(26.5, 5.5) }
  coast.build(wall)
  expect coast.worst_seesaw(Swell { slant: -31, energy: sand.storm_energy }, 120) < pile.full / 20
}

// ## Taking sand back

const kept = Lot { color: :pink, number: 1 }
const slip = Lot { color: :pink, number: 2 }

fn Coast.pass_days(edit self, days: Int) {
  for _ in 0..days { @pass_day(Swell { slant: 32, energy: 700 }) }
}

fn Coast.pink_between(self, west: Int, east: Int) -> Int {
  var grains = 0
  for cell, pile in @sand.cells {
    if west <= cell % grid.columns < east { grains += pile.pink }
  }

  grains
}

fn Coast.wall_off(edit self, x: F32) {
  @build(Work { kind: :wall, from: vec2(x, 48), to: vec2(x, 24) })
}

test "a lot that's taken back at once leaves the coast as it was, even among sand of its color" (
  places: [(u8, u8); 3],
) {
  var coast = Coast()
  _ = coast.tip_load(Target.at(vec2(60, 35)), kept)
  coast.pass_days(2)
  before = copy coast
  for (x, y) in places {
    _ = coast.tip_load(Target.at(vec2(50 + F32(x) / 12, 25 + F32(y) / 12)), slip)
  }

  expect coast != before
  coast.take_back(slip)
  expect coast == before
}

test "sand that has drifted, even past an end, is all taken back, and a distant lot is left alone" {
  x = each(100, 190)
  var coast = Coast()
  _ = coast.tip_load(Target.at(vec2(30, 35)), kept)
  _ = coast.tip_load(Target.at(vec2(F32(x), geography.shore_at(F32(x)))), slip)
  coast.pass_days(200)
  before = copy coast
  expect (before.sand.past_ends.pink > 0) == (x == 190)

  coast.take_back(slip)
  expect coast.sand.quarry.pink == quarry_stock - load
  expect coast.pink_between(0, 70) == load and coast.sand.past_ends.pink == 0
  for cell, pile in coast.sand.cells {
    expect pile == Pile { ..before.sand.cells[cell], pink: pile.pink }
  }
}

test "two lots that have mixed each give back as much as they brought" {
  var coast = Coast()
  for lot in [kept, slip, slip] { _ = coast.tip_load(Target.at(vec2(60, 35)), lot) }
  coast.pass_days(100)
  coast.take_back(slip)
  coast.take_back(slip)
  expect coast.pink_between(0, grid.columns) == load
  coast.take_back(kept)
  expect coast.sand.quarry == Coast().sand.quarry
}

test "a wall keeps the sand that was under it before a lot came" {
  var coast = Coast()
  _ = coast.tip_load(Target.at(vec2(60, 35)), kept)
  coast.wall_off(60)
  buried = coast.pink_between(59, 61)
  _ = coast.tip_load(Target.at(vec2(62, 35)), slip)
  coast.pass_days(100)
  coast.take_back(slip)
  expect buried > 0 and coast.pink_between(59, 61) == buried
  expect coast.sand.quarry.pink == quarry_stock - load
}

test "a lot is dug out from under a wall that was put back on top of it" {
  (x, days) = each((60, 0), (66, 100))
  var coast = Coast()
  _ = coast.tip_load(Target.at(vec2(60, 35)), slip)
  coast.pass_days(days)
  coast.wall_off(F32(x))
  expect coast.pink_between(x - 1, x + 1) > 0
  coast.take_back(slip)
  expect coast.sand.quarry == Coast().sand.quarry
}

// No sand gets round a wall this long, so each side has only its own lot's. Near an end of the map,
// some of one lot goes past it.
test "a lot is all taken back from its own side of a wall, at any angle and in any swell" (
  slant: weather.Slant,
  seed: u32,
) {
  set_time_limit(10m)
  var coast = Coast(), dice = random.new(seed)
  x = F32([9, 60, 100, 183][dice.below(4)])
  (foot, along) = (vec2(x, geography.shore_at(x)), vec2(F32(dice.between(-8, 8)), -20))
  coast.build(Work { kind: :wall, from: foot - along, to: foot + along })
  slip_side = F32(dice.below(2) * 2 - 1)
  for (lot, side) in [(kept, -slip_side), (slip, slip_side)] {
    for _ in 0..3 {
      spot = x + side * F32(dice.between(3, 8))
      _ = coast.tip_load(Target.at(vec2(spot, geography.shore_at(spot))), lot)
    }
  }

  for _ in 0..dice.between(1, 60) { coast.pass_day(Swell { slant, energy: 700 }) }
  before = copy coast
  coast.take_back(slip)
  for cell, pile in coast.sand.cells {
    east_of_wall = (grid.center_of(cell) - foot).dot(vec2(-along.y, along.x))
    expect pile.pink == if east_of_wall * slip_side > 0 { 0 } else { before.sand.cells[cell].pink }
  }
}

test "sand that has drifted round a short wall is taken back last" {
  var coast = Coast()
  coast.build(Work { kind: :wall, from: vec2(63, 48), to: vec2(63, 35) })
  for lot in [kept, slip] { _ = coast.tip_load(Target.at(vec2(60, 36)), lot) }
  coast.pass_days(100)
  behind_wall = cell_at(65, 36)
  drifted = coast.sand.cells[behind_wall].pink
  coast.take_back(slip)
  expect drifted > 0 and coast.sand.cells[behind_wall].pink == drifted
  coast.take_back(kept)
  expect coast.sand.quarry == Coast().sand.quarry
}
