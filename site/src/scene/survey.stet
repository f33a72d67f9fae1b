// What the picture needs to know about each cell. The GPU works out part of it a little at each
// frame, from the cell's neighbors. None of it feeds back into the rules.
import gpu { Buffer }
import graphics { Grid }
import shading { Vec2, Vec3, abs, mix, saturate, smoothstep, sqrt, vec3 }
import ../engine { Snapshot, waterline }
import ../rules/grid { columns, rows }
import ../rules/margins { margin }

// It goes past both ends of the map, so that crests can curl round a work that touches one.
pub const width = columns + 2 * margin

// This much comes straight from the rules. `dyes` has the shares of pink, violet and orange sand.
pub data Sounding {
  height: F32 = 0,
  ghost_height: F32 = 0,
  energy: F32 = 0,
  dyes: Vec3 = Vec3.zero(),
}

// `inland` is the distance from the water's edge, and is negative at sea. `lag` is how many cells a
// wave's crest has fallen behind where it would be in open water. `turf` is 1 on ground that the
// sea has never come near, and `grass` is how well dune grass has taken hold.
pub data Site { inland: F32 = 0, lag: F32 = 0, turf: F32 = 1, grass: F32 = 1 }

pub type Survey {
  pub readonly soundings: Grid<Sounding>,
  pub readonly sites: Grid<Site>,
  spare_sites: Grid<Site>,
}

pub fn Survey.new(snapshot: Snapshot, heading: Vec2) -> Survey {
  blank = Grid.filled(width, rows, Site {})
  soundings = Grid.filled(width, rows, Sounding {})
  var survey = Survey { soundings, sites: blank, spare_sites: blank }
  survey.sound(snapshot)
  for _ in 0..rows + 20 { survey.refine(heading, 0) }
  survey.sites.update((_, _, edit site) => {
    site.turf = smoothstep(1.5, 3, site.inland)
    site.grass = smoothstep(4.5, 8, site.inland)
  })

  survey
}

pub fn Survey.sound(edit self, snapshot: Snapshot) {
  (heights, ghost_heights) = (Buffer.of(snapshot.heights), Buffer.of(snapshot.ghost_heights))
  (energy, pink) = (Buffer.of(snapshot.energy), Buffer.of(snapshot.pink))
  (violet, orange) = (Buffer.of(snapshot.violet), Buffer.of(snapshot.orange))
  margin_energy = Buffer.of(snapshot.margin_energy)
  @soundings.update((x, y, edit sounding) => {
    column = x - margin
    cell = grid.cell_at(column, y)
    sounding = Sounding {
      height: heights.items()[cell],
      ghost_height: ghost_heights.items()[cell],
      energy: if 0 <= column < columns {
        energy.items()[cell]
      } else {
        margin_energy.items()[margins.index_of(column, y)]
      },
      dyes: vec3(pink.items()[cell], violet.items()[cell], orange.items()[cell]),
    }
  })
}

pub fn Survey.refine(edit self, heading: Vec2, days: F32) {
  @spare_sites.update((x, y, edit site) => {
    sounding = @soundings.at(x, y)
    around = Around {
      here: @sites.at(x, y),
      north: @sites.at(x, y -% 1),
      east: @sites.at(x +% 1, y),
      south: @sites.at(x, y +% 1),
      west: @sites.at(x -% 1, y),
    }

    inland = around.inland(sounding.height)
    growth = (smoothstep(4.5, 8, inland) - around.here.grass) * days / 700
    site = Site {
      inland,
      lag: if y == 0 { 0 } else { around.lag(heading, sounding.energy) },
      turf: min(around.here.turf, smoothstep(0.5, 2.5, inland)),
      grass: min(around.here.grass + max(growth, 0), smoothstep(0.5, 3, inland)),
    }
  })

  swap(edit @sites, edit @spare_sites)
}

data Around { here: Site, north: Site, east: Site, south: Site, west: Site }

// Near the water's edge the height gives the distance, and from there it spreads outward.
fn Around.inland(self, height: F32) -> F32 {
  side: F32 = if height >= waterline { 1 } else { -1 }
  across = max(min(@west.inland * side, @east.inland * side), -0.5)
  down = max(min(@north.inland * side, @south.inland * side), -0.5)
  rise = abs(height - waterline)
  distance = mix(rise * 5, first_arrival(across, down, 1), smoothstep(0.15, 0.3, rise))
  mix(@here.inland, min(distance, 40) * side, 0.6)
}

// Waves slow down in the shallows, which bends their crests toward the beach. They hardly cross a
// dead calm, so the crests behind a wall are those that have curled round its end.
fn Around.lag(self, heading: Vec2, energy: F32) -> F32 {
  slowness = 1 + saturate(1 + @here.inland / 16).powi(2) * 1.3 + shading.step(energy, 0) * 4
  across = min(@west.lag - heading.x, @east.lag + heading.x)
  down = min(@north.lag - heading.y, @south.lag + heading.y)
  first_arrival(across, down, slowness)
}

// When a front reaches a cell, given when it reached the neighbors across from it and above or
// below it, and the time that it takes to cross one cell.
fn first_arrival(across: F32, down: F32, crossing: F32) -> F32 {
  gap = abs(across - down)
  if gap >= crossing { return min(across, down) + crossing }
  (across + down + sqrt(2 * crossing * crossing - gap * gap)) / 2
}

test "the survey finds the distance to the shore, and holds waves back in the shallows" {
  sites = Survey(engine.start().snapshot(), shading.vec2(0.6, 0.8)).sites
  x = margin + 70
  expect abs(sites.at(x, 25).inland + 10.5) < 1 and abs(sites.at(x, 45).inland - 9.5) < 1
  expect abs(sites.at(x, 10).lag) < 0.1 and sites.at(x, 34).lag > 4
  expect sites.at(x, 37).grass == 0 and sites.at(x, 50).grass == 1
}
