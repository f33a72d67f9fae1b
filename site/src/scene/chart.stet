// The survey as textures, which a shader can read smoothly at any place on the map.
import graphics { Texture }
import shading { Rgba, Vec2, Vec3, floor, rgba, vec2 }
import ../rules/grid { rows }
import ../rules/margins { margin }
import ./survey { Survey }

pub type Chart { water: Texture, ground: Texture, dyes: Texture }

// The survey's figures for one place, blended from the cells around it.
pub data Reading {
  place: Vec2,
  height: F32,
  ghost_height: F32,
  energy: F32,
  lag: F32,
  inland: F32,
  turf: F32,
  grass: F32,
  dyes: Vec3,
}

pub fn Chart.new() -> Chart {
  Chart { water: new_sheet(), ground: new_sheet(), dyes: new_sheet() }
}

fn new_sheet() -> Texture { graphics.create_writable_texture(survey.width, rows) }

pub fn Chart.redraw(self, survey: Survey) {
  @water.fill((x, y) => {
    sounding = survey.soundings.at(x, y)
    rgba(sounding.height, sounding.ghost_height, sounding.energy, survey.sites.at(x, y).lag)
  })

  @ground.fill((x, y) => {
    site = survey.sites.at(x, y)
    rgba(site.inland, site.turf, site.grass, 1)
  })

  @dyes.fill((x, y) => shading.Rgb.of(survey.soundings.at(x, y).dyes).opaque())
}

pub fn Chart.read(self, place: Vec2) -> Reading {
  water = sample_smoothly(@water, place)
  ground = sample(@ground, place)

  // The sea can't get beyond the map's last row.
  upland = shading.saturate(place.y - F32(rows) + 1)
  Reading {
    place,
    height: max(water.r, upland),
    ghost_height: max(water.g, upland),
    energy: water.b,
    lag: water.a,
    inland: ground.r + min(place.y, 0),
    turf: max(ground.g, upland),
    grass: ground.b,
    dyes: sample(@dyes, place).xyz(),
  }
}

pub fn Chart.slope_at(self, place: Vec2) -> Vec2 {
  vec2(@rise(place, vec2(0.5, 0)), @rise(place, vec2(0, 0.5)))
}

fn Chart.rise(self, place: Vec2, step: Vec2) -> F32 {
  sample(@water, place + step).r - sample(@water, place - step).r
}

fn sample(texture: Texture, place: Vec2) -> Rgba {
  texture.sample((place + vec2(F32(margin), 0)) / vec2(F32(survey.width), F32(rows)))
}

// A cubic B-spline through the cells, from four plain samples. It hides the grid in the shoreline.
fn sample_smoothly(texture: Texture, place: Vec2) -> Rgba {
  (across, down) = (spline_taps(place.x), spline_taps(place.y))
  upper = sample(texture, vec2(across.first, down.first))
    .mix(sample(texture, vec2(across.second, down.first)), across.blend)
  lower = sample(texture, vec2(across.first, down.second))
    .mix(sample(texture, vec2(across.second, down.second)), across.blend)
  upper.mix(lower, down.blend)
}

data Taps { first: F32, second: F32, blend: F32 }

fn spline_taps(x: F32) -> Taps {
  start = floor(x - 0.5)
  t = x - 0.5 - start
  weights = [(1 - t).powi(3) / 6, (t * t * (3 * t - 6) + 4) / 6, t.powi(3) / 6]
  blend = 1 - weights[0] - weights[1]
  Taps {
    first: start - 0.5 + weights[1] / (1 - blend),
    second: start + 1.5 + weights[2] / blend,
    blend,
  }
}
