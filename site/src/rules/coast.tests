import shading { vec2 }
import ./grid { Cell, cell_at }
import ./works { Work }

fn after(days: Int, slant: weather.Slant, energy: sand.Energy) -> Coast {
  var coast = Coast()
  for _ in 0..days { coast.pass_day(Swell { slant, energy }) }
  coast
}

fn Coast.dry_cells_in(self, column: Int, rows: Int) -> Int {
  List.filled_by(rows, row => @sand.cells[cell_at(column, row)]).count(pile => pile.is_dry())
}

test "a flat calm moves nothing" { expect after(3, 30, 0).sand == Coast().sand }

test "a swell from the west grows the spit across the bay, and one from the east doesn't" {
  expect Coast().dry_cells_in(144, 55) == 0
  expect after(400, -32, 500).dry_cells_in(144, 50) == 0

  coast = after(400, 32, 500)
  expect coast.dry_cells_in(144, 50) >= 2
  lagoon = cell_at(140, 55)
  expect not coast.sand.cells[lagoon].is_dry() and coast.waves.energy[lagoon] < 100
}

test "a storm drags the beach offshore, and fair weather brings it back" {
  var coast = after(100, 0, 400)
  offshore = cell_at(60, 31)
  before = coast.sand.cells[offshore].total()
  for _ in 0..100 { coast.pass_day(Swell { slant: 0, energy: 1000 }) }
  stormy = coast.sand.cells[offshore].total()
  for _ in 0..200 { coast.pass_day(Swell { slant: 0, energy: 400 }) }
  expect stormy > before * 3 / 2 and stormy > coast.sand.cells[offshore].total() * 3 / 2
}

test "a column's land is its dry cells, give or take the water's edge" {
  coast = Coast()
  for column in 0..grid.columns {
    expect (coast.land_in(column) - F32(coast.dry_cells_in(column, grid.rows))).abs() < 1
  }
}

test "the shoreline holds still from one day of a storm to the next" {
  var coast = after(100, 32, sand.storm_energy)
  before = coast.sand.cells.map(pile => pile.is_dry())
  coast.pass_day(Swell { slant: 32, energy: sand.storm_energy })
  var changed = 0
  for cell, pile in coast.sand.cells {
    if pile.is_dry() != before[cell] { changed += 1 }
  }

  expect changed < 20
}

// The most that any cell goes up, down and up again on three days in a row, or the other way round.
// A cell that only turns once has just had the crest of a bar go by.
fn Coast.worst_seesaw(take self, swell: Swell, days: Int) -> Int {
  var changes = List.filled(cell_count, (0, 0)), worst = 0
  for _ in 0..days {
    before = @sand.cells.map(pile => pile.total())
    @pass_day(swell)
    for cell, pile in @sand.cells {
      (first, second) = changes[cell]
      third = pile.total() - before[cell]
      if first * second < 0 and second * third < 0 {
        worst = max(worst, min(first.abs(), min(second.abs(), third.abs())))
      }

      changes[cell] = (second, third)
    }
  }

  worst
}

// A day that moves too much sand overshoots, and each day after it overshoots by more. The worst
// storm moves the most.
test "a steady storm never sets a cell seesawing, whatever has been built" (
  slant: weather.Slant,
  kind: works.Kind,
  from: Cell,
  to: Cell,
) {
  set_time_limit(10m)
  var coast = Coast()
  work = Work { kind, from: grid.center_of(from), to: grid.center_of(to) }
  coast.build(work)
  expect coast.worst_seesaw(Swell { slant, energy: sand.storm_energy }, 120) < pile.full / 20
}

test "a bar that a storm drives along a wall doesn't set the cells seesawing" {
  var coast = Coast()
  wall = Work { kind: :wall, from: vec2(187.5, 79.5), to: vec2(26.5, 5.5) }
  coast.build(wall)
  expect coast.worst_seesaw(Swell { slant: -31, energy: sand.storm_energy }, 120) < pile.full / 20
}
