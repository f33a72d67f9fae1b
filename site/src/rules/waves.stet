// How much of the swell reaches each cell. Waves are handed from cell to cell, and whatever stands
// in their way leaves a calm shadow behind it.
import math { pi }
import shading { Vec2, vec2 }
import ./grid { Cell, cell_count, columns, rows }
import ./pile { Grains, Pile, sea_level }
import ./sand { Energy }
import ./weather { Swell }

pub type Percent = Int where 0 <= it <= 100

// What stands in a cell, and how much of a wave gets past it.
pub table Cover | lets_through: Percent {
  open          | 100
  barrier       | 35
  wall          | 0
}

// A real swell comes from a spread of directions, so this one is made of three trains of waves.
// The outer two reach in behind an obstacle, and that's what sweeps sand into its shadow.
const spread_degrees = 28

// `sideways` is the share of a cell's waves that come from the side, and not from seaward.
internal data Train { heading: Vec2, sideways: Percent, open_sea: Energy, energy: List<Energy> }

pub type Waves {
  pub readonly swell: Swell,
  pub readonly energy: List<Energy>,
  internal readonly trains: List<Train>,
}
  claim @energy.size == cell_count

// No cell has more of the open sea's waves than its cover lets through.
pub spec fn is_reduced(energy: [Energy], open_sea: Energy, covers: [Cover]) -> Bool {
  energy.size == covers.size
    and every cell in 0..covers.size { energy[cell] * 100 <= open_sea * covers[cell].lets_through }
}

pub fn Waves.new(swell: Swell, cells: [Pile], covers: [Cover]) -> Waves {
  require cells.size == cell_count and covers.size == cell_count
  claim result.swell == swell
  claim is_reduced(result.energy, swell.energy, covers)

  // These are the figures that the viewer is promised, whatever Cover's table may say.
  claim every cell, energy in result.energy {
    energy <= swell.energy
      and (covers[cell] != :barrier or energy * 100 <= swell.energy * 35)
      and (covers[cell] != :wall or energy == 0)
  }

  passing = cells.map(pile => passing_over(pile.total()))
  left = roll_in(swell.slant - spread_degrees, swell.energy / 4, passing, covers)
  middle = roll_in(swell.slant, swell.energy / 2, passing, covers)
  right = roll_in(swell.slant + spread_degrees, swell.energy / 4, passing, covers)
  energy: List<Energy> =
    List.filled_by(cell_count, cell => left.energy[cell] + middle.energy[cell] + right.energy[cell])
  Waves { swell, energy, trains: [left, middle, right] }
}

// The mean direction of the waves in a cell. It's shorter where they cross, and zero in a calm.
pub fn Waves.heading(self, cell: Cell) -> Vec2 {
  var sum = Vec2.zero()
  for train in @trains { sum += train.heading * F32(train.energy[cell]) }
  sum / F32(max(@energy[cell], 1))
}

pub fn heading_of(slant_degrees: F32) -> Vec2 {
  angle = slant_degrees * F32(pi) / 180
  vec2(angle.sin(), angle.cos())
}

// Waves die away as they run up a beach.
internal fn passing_over(sand: Grains) -> Percent { 100 - ((sand - sea_level) / 6000).clamp(0, 70) }

// Each cell takes its waves from two neighbors: the one to seaward, and the one on the side that
// the train comes from. Mixing the two softens a shadow's edges, much as diffraction does.
fn roll_in(slant_degrees: Int, open_sea: Energy, passing: [Percent], covers: [Cover]) -> Train {
  require passing.size == cell_count and covers.size == cell_count
  claim is_reduced(result.energy, open_sea, covers)

  heading = heading_of(F32(slant_degrees))
  sideways: Percent = (100 * heading.x.abs() / (heading.x.abs() + heading.y)).to_int_clamped(0, 100)
  var energy: List<Energy> = List.filled(cell_count, 0)
  var from_seaward: List<Energy> = List.filled(columns, open_sea)

  // The shore past an end has the sand of the map's last column, and none of its works.
  end = if slant_degrees > 0 { 0 } else { columns - 1 }
  var past_end = open_sea
  for row in 0..rows {
    var from_side = past_end
    past_end = reduce(past_end, passing[row * columns + end])
    for step in 0..columns {
      invariant from_side <= open_sea and every wave in from_seaward { wave <= open_sea }

      column = if slant_degrees > 0 { step } else { columns - 1 - step }
      cell = row * columns + column
      arriving = blend(from_seaward[column], from_side, sideways)
      energy[cell] = reduce(arriving, covers[cell].lets_through)
      from_side = reduce(energy[cell], passing[cell])
      from_seaward[column] = from_side
    }
  }

  Train { heading, sideways, open_sea, energy }
}

internal fn blend(first: Energy, second: Energy, share_of_second: Percent) -> Energy {
  claim result <= max(first, second)

  (first * (100 - share_of_second) + second * share_of_second + 50) / 100
}

internal fn reduce(energy: Energy, share: Percent) -> Energy {
  claim result <= energy and result * 100 <= energy * share

  energy * share / 100
}
