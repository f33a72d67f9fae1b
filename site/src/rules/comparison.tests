import shading { vec2 }
import ./grid { Cell, cell_at }
import ./lots { target_at }

const border_wall = Work { kind: :wall, from: vec2(42, 48), to: vec2(42, 24) }

fn Comparison.pass_days(edit self, days: Int, slant: weather.Slant) {
  for _ in 0..days { @pass_day(Swell { slant, energy: 600 }) }
}

fn mean_column(coast: Coast, color: Color) -> Int {
  var weighted = 0
  for cell, pile in coast.sand.cells { weighted += pile.count(color) * (cell % grid.columns) }
  weighted / coast.sand.cells.sum(pile => pile.count(color))
}

test "a wall feeds the town that the sand comes from, and starves the next" {
  (slant, fed, starved) =
    each((32, Town.upton, Town.middlewick), (-32, Town.middlewick, Town.upton))
  var coasts = Comparison()
  coasts.build(border_wall)
  coasts.pass_days(400, slant)
  expect coasts.gain_of(fed) > 5 and coasts.gain_of(starved) < -5
  expect coasts.gain_of(:last_haven).abs() < 0.5
}

test "a bar grows out toward a barrier, even when the swell comes straight in" {
  var coasts = Comparison()
  coasts.build(Work { kind: :barrier, from: vec2(55, 28), to: vec2(69, 28) })
  coasts.pass_days(600, 0)
  expect coasts.real.land_in(62) > coasts.ghost.land_in(62) + 1
  expect coasts.real.land_in(73) < coasts.ghost.land_in(73)
}

test "colored sand travels the way that the waves slant" {
  side = each(-1, 1)
  var coasts = Comparison()
  expect coasts.tip_load(target_at(vec2(60, 35)), Lot { color: :pink }) == coast.load
  coasts.pass_days(200, 32 * side)
  expect (mean_column(coasts.real, :pink) - 60) * side >= 2
  expect coasts.gain_of(:middlewick) > 2
}

test "a gain is the new land, spread over the length of the town's shore" {
  var coasts = Comparison()
  _ = coasts.tip_load(target_at(vec2(100, 10)), Lot { color: :pink })

  // That's an island of 1,200 square meters, off 420 meters of shore.
  expect (coasts.gain_of(:netherby) - 1200.0 / 420.0).abs() < 0.01
  expect coasts.gain_of(:middlewick) == 0
}

test "every column of the map counts toward one town's gain" {
  // These are islands of 1,200 square meters, astride a border or at an end of the map.
  (x, areas) = each(
    (0, [1200, 0, 0, 0]),
    (42, [600, 600, 0, 0]),
    (84, [0, 600, 600, 0]),
    (126, [0, 0, 600, 600]),
    (192, [0, 0, 0, 1200]),
  )
  var coasts = Comparison()
  _ = coasts.tip_load(target_at(vec2(F32(x), 10)), Lot { color: :pink })
  for k, shore_meters in [420, 420, 420, 660] {
    expect (coasts.gain_of(Town.all[k]) * F32(shore_meters) - F32(areas[k])).abs() < 1
  }
}

test "sand can't be tipped on high ground, or once the quarry is empty" {
  var coasts = Comparison()
  expect coasts.tip_load(target_at(vec2(60, 75)), Lot { color: :pink }) == 0
  for k in 0..60 {
    expect coasts.tip_load(target_at(vec2(F32(k) * 3 + 5, 10)), Lot { color: :pink }) == coast.load
  }

  expect coasts.tip_load(target_at(vec2(60, 25)), Lot { color: :pink }) == 0
  expect coasts.tip_load(target_at(vec2(60, 25)), Lot { color: :violet }) == coast.load
}

test "removing takes away the nearest work, and leaves one that crossed it" {
  var coasts = Comparison()
  coasts.build(border_wall)
  coasts.build(Work { kind: :barrier, from: vec2(35, 28), to: vec2(50, 28) })
  expect coasts.real.covers[cell_at(42, 28)] == :wall
  expect coasts.remove_near(vec2(90, 30)) is none
  expect coasts.remove_near(vec2(43, 31))?.work == border_wall
  expect coasts.real.covers[cell_at(42, 28)] == :barrier
  expect coasts.real.covers[cell_at(42, 40)] == :open
}

test "removing takes the nearer of two works, and none that's more than four cells away" {
  var coasts = Comparison()
  other = Work { kind: :wall, from: vec2(47, 48), to: vec2(47, 24) }
  coasts.build(border_wall)
  coasts.build(other)
  expect coasts.remove_near(vec2(51.1, 30)) is none
  (x, left) = each((44.4, other), (44.6, border_wall), (50.9, border_wall))
  expect coasts.remove_near(vec2(F32(x), 30)) is not none and coasts.real.works == [left]
}

test "a work that's put back has its old cells and its old place in the list" {
  var coasts = Comparison()
  coasts.build(border_wall)
  coasts.build(Work { kind: :barrier, from: vec2(35, 28), to: vec2(50, 28) })
  before = copy coasts
  removal = coasts.remove_near(vec2(42, 40)) else panic("there's a wall")
  expect coasts.real != before.real
  coasts.put_back(removal)
  expect coasts.real == before.real
}

test "a wall that's put back is its old self, though a twin has come and gone since" {
  var coasts = Comparison()
  coasts.build(border_wall)
  coasts.pass_days(1, 32)
  first = coasts.remove_near(vec2(42, 40)) else panic("there's a wall")
  coasts.build(border_wall)
  coasts.pass_days(1, 32)
  coasts.remove(border_wall)
  coasts.put_back(first)
  expect coasts.suspects().map(suspect => (suspect.name, suspect.is_removed))
    == [("Upton's wall", false), ("Upton's wall 2", true)]
  expect coasts.remove_near(vec2(42, 40)) == first
}

test "no sand gets through a slanting wall" {
  var coasts = Comparison()
  coasts.build(Work { kind: :wall, from: vec2(50, 50), to: vec2(80, 20) })
  _ = coasts.tip_load(target_at(vec2(56, 34)), Lot { color: :pink })
  coasts.pass_days(200, 32)
  for cell, pile in coasts.real.sand.cells {
    expect pile.pink == 0 or cell % grid.columns + cell / grid.columns < 99
  }
}

test "sand gets through a barrier" {
  var coasts = Comparison()
  coasts.build(Work { kind: :barrier, from: vec2(60, 50), to: vec2(60, 20) })
  _ = coasts.tip_load(target_at(vec2(56, 35)), Lot { color: :pink })
  expect coasts.real.sand.cells[cell_at(61, 35)].pink == 0
  coasts.pass_days(200, 32)
  expect coasts.real.sand.cells[cell_at(61, 35)].pink > 0
}

type CoastDeed = day(Swell) | build(works.Kind, Cell, Cell) | remove(Cell) | tip(Cell, Color)

test "whatever people do, the ghost is the coast that the same days make alone" (
  deeds: [CoastDeed; 6],
) {
  var coasts = Comparison(), alone = Coast()
  for deed in deeds {
    match deed {
      :day(swell) => {
        coasts.pass_day(swell)
        alone.pass_day(swell)
      }
      :build(kind, from, to) =>
        coasts.build(Work { kind, from: grid.center_of(from), to: grid.center_of(to) })
      :remove(cell) => _ = coasts.remove_near(grid.center_of(cell))
      :tip(cell, color) => _ = coasts.tip_load(target_at(grid.center_of(cell)), Lot { color })
    }
  }

  expect coasts.ghost == alone
}

test "the record of a coast makes it again, with each day's deeds in their order" {
  var coasts = Comparison()
  coasts.pass_days(2, 32)
  _ = coasts.tip_load(target_at(vec2(40, 35)), Lot { color: :pink })
  coasts.build(border_wall)
  _ = coasts.tip_load(target_at(vec2(40, 35)), Lot { color: :violet })
  expect coasts.remove_near(vec2(90, 30)) is none and coasts.remove_near(vec2(42, 30)) is not none
  coasts.build(Work { kind: :barrier, from: vec2(35, 28), to: vec2(50, 28) })
  coasts.pass_days(3, -20)

  var again = Coast()
  for event in coasts.events { history.play(edit again, event) }
  expect coasts.events.size == 10
  expect again == coasts.real
}
