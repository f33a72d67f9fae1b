import ../tools { Tool }
import ../world { World, cards, drag, pass_days }
import ./grid { cell_at }
import ./weather { Slant }

pub fn open_water() -> List<Pile> { List.filled(cell_count, Pile {}) }

// Covers part of row 20.
fn row_of(cover: Cover, from: Int, to: Int) -> List<Cover> {
  var covers = List.filled(cell_count, Cover.open)
  for column in from..to { covers[cell_at(column, 20)] = cover }
  covers
}

test "open water gets the whole swell, headed the way that it slants" {
  slant = each(-50, -20, 0, 35)
  waves = Waves(Swell { slant, energy: 800 }, open_water(), row_of(:open, 0, 0))
  expect waves.energy.all(energy => energy == 800)
  expect waves.heading(cell_at(90, 40)).normalize_or_zero().dot(heading_of(F32(slant))) > 0.999
  expect shading.sign(heading_of(F32(slant)).x) == shading.sign(F32(slant))
}

test "a shadow falls on the side away from the swell" {
  side = each(-1, 1)
  waves = Waves(Swell { slant: 45 * side, energy: 800 }, open_water(), row_of(:wall, 80, 100))
  expect waves.energy[cell_at(90 + 10 * side, 28)] < 250
  expect waves.energy[cell_at(90 - 12 * side, 28)] == 800
  expect waves.energy[cell_at(90, 19)] == 800
}

test "waves turn in toward the middle of a shadow" {
  waves = Waves(Swell { slant: 0, energy: 800 }, open_water(), row_of(:wall, 80, 100))
  expect waves.heading(cell_at(83, 30)).x > 0.2 and waves.heading(cell_at(96, 30)).x < -0.2
}

// It goes down both ends too, or the waves would get round it there.
test "nothing gets past an unbroken wall" (swell: Swell) {
  var covers = row_of(:wall, 0, columns)
  for row in 20..rows {
    for column in [0, columns - 1] { covers[cell_at(column, row)] = :wall }
  }

  waves = Waves(swell, open_water(), covers)
  expect waves.energy[cell_at(0, 20)..].all(energy => energy == 0)
}

// It's under 35%, since a slanting wave crosses more than one of the barrier's cells.
test "a barrier lets about a third of the waves through" {
  waves = Waves(Swell { slant: 20, energy: 800 }, open_water(), row_of(:barrier, 0, columns))
  expect waves.energy[cell_at(90, 40)] == 238
}

test "a bank of sand shelters the water behind it, unless it's under water" {
  (height, behind) = each((pile.full, 0), (sea_level, 800))
  var cells = open_water()
  cells[cell_at(0, 20)..cell_at(0, 26)].fill(Pile { natural: height })
  waves = Waves(Swell { slant: 20, energy: 800 }, cells, row_of(:open, 0, 0))
  expect waves.energy[cell_at(90, 40)] == behind
}

// ## Works at the map's ends

pub type Length = Int where 1 <= it <= 30

pub fn block_of(cover: Cover, west: Int, width: Length, depth: Length) -> List<Cover> {
  var covers = List.filled(cell_count, Cover.open)
  for row in 10..10 + depth {
    for column in west..west + width { covers[cell_at(column, row)] = cover }
  }

  covers
}

test "a work at either end of the map casts just the shadow that it would in the middle" (
  swell: Swell,
  cover: Cover,
  width: Length,
  depth: Length,
) {
  set_time_limit(5m)
  middle = Waves(swell, open_water(), block_of(cover, 80, width, depth))
  for west in [0, columns - width] {
    at_end = Waves(swell, open_water(), block_of(cover, west, width, depth))
    for row in 0..rows {
      for column in max(west - 40, 0)..min(west + 70, columns) {
        expect at_end.energy[cell_at(column, row)]
          == middle.energy[cell_at(column - west + 80, row)]
      }
    }
  }
}

fn cards_after_3600_days(slant: Slant, tool: Tool, from: Vec2, to: Vec2) -> List<Int> {
  var world = World()
  world.obey(:turn_swell(slant))
  drag(edit world, tool, from, to)
  pass_days(edit world, 3600)
  cards(world)
}

// The figures are those of the same clicks, 20 m further from the end.
test "a barrier that touches an end of the map does much what one just inside it does" {
  set_time_limit(10m)
  western = cards_after_3600_days(32, :barrier, vec2(7, 10), vec2(7, 10))
  for k, inside in [5, -15, -4, -1] { expect (western[k] - inside).abs() <= 5 }
  eastern = cards_after_3600_days(-32, :barrier, vec2(185, 20), vec2(185, 20))
  expect (eastern[3] + 25).abs() <= 5
}

test "a stub that touches an end of the map costs no town more than 5 m" {
  set_time_limit(10m)
  tool = each(Tool.barrier, Tool.wall)
  for gain in cards_after_3600_days(32, tool, vec2(0, 10), vec2(3.1, 10)) { expect gain >= -5 }
}
