// The homes and beach huts, which fall when the sea reaches them. They have no effect on the sand.
import shading { Vec2, random, vec2 }
import ./engine { Snapshot, waterline }
import ./rules/grid
import ./rules/rerun { Home }
import ./rules/towns { Town }
import ./streets

pub type Use = home | hut

// `fell_at` is the time at which the sea took it. `fell_on_ghost` is whether that would have
// happened by now without any works.
pub data Building {
  town: Town,
  use: Use,
  place: Vec2,
  seed: u32,
  fell_at: F32? = none,
  fell_on_ghost: Bool = false,
}

// These are distances to either side of a town's center, and back from the coast road.
const home_plots: [F32; _] = [2.2, 5, 7.8, 12.3, 15.1]
const home_rows: [F32; _] = [2.1, 5, 9, 12]
const hut_plots: [F32; _] = [5.5, 6.8, 8.1, 9.4, 10.7]
const hut_row = -1.7

pub fn lay_out() -> List<Building> {
  claim every building in result { building.fell_at is none and not building.fell_on_ghost }

  var all = List<Building>()
  for town in Town.all {
    for side in [F32(-1), 1] {
      for plot in hut_plots { all.push(Building(town, :hut, plot * side, hut_row)) }
      for row in home_rows {
        for plot in home_plots {
          // A town thins out toward its back corners.
          home = Building(town, :home, plot * side, row)
          if row + plot * 0.6 + random(home.seed) * 6 < 18 { all.push(home) }
        }
      }
    }
  }

  all
}

fn Building.new(town: Town, use: Use, along: F32, setback: F32) -> Building {
  place = streets.set_back(town.center + along, setback)
  Building { town, use, place, seed: u32(grid.cell_under(place)) * 8 }
}

pub spec fn Building.is_home_in(self, town: Town) -> Bool { @town == town and @use == :home }

// A building is undermined once there's water just in front of it.
pub fn Building.doorstep(self) -> Vec2 { @place - vec2(0, 1) }

// As they stood on the first day, which is how a rerun needs them.
pub fn homes_among(buildings: [Building]) -> List<Home> {
  buildings
    .filter(building => building.use == :home)
    .map(home => Home { town: home.town, doorstep: grid.cell_under(home.doorstep()) })
}

pub fn Building.weather(edit self, snapshot: Snapshot, time: F32) {
  require snapshot.heights.size == grid.cell_count
    and snapshot.ghost_heights.size == grid.cell_count
  claim @has_weathered(old self, snapshot)

  if @fell_at is none and not snapshot.is_dry(@doorstep()) { @fell_at = time }
  if not snapshot.is_dry_on_ghost(@doorstep()) { @fell_on_ghost = true }
}

// On each coast, it's down just if it was down before or that coast's sea has now reached it.
pub spec fn Building.has_weathered(self, before: Building, snapshot: Snapshot) -> Bool {
  cell = grid.cell_under(before.doorstep())
  cell < snapshot.heights.size
    and cell < snapshot.ghost_heights.size
    and identical(self, Building { ..before, fell_at: @fell_at, fell_on_ghost: @fell_on_ghost })
    and (@fell_at is none) == (before.fell_at is none and snapshot.heights[cell] >= waterline)
    and (not @fell_on_ghost)
      == (not before.fell_on_ghost and snapshot.ghost_heights[cell] >= waterline)
}
