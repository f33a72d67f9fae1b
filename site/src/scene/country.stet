// The land behind the dunes: fields, gardens, streets and trees.
import shading {
  Quad, Rgb, Rgba, Vec2, abs, floor, fract, noise, random, sin, smoothstep, srgb, vec2,
}
import ../streets
import ./paint { Sky, rough_noise, shadow_way }

const lawn = srgb(0x93b866)
const pasture = srgb(0x6c9f54)
const hay = srgb(0xb0c46e)
const wheat = srgb(0xdcc877)
const hedge = srgb(0x3f6e42)
const leaves = srgb(0x689a45)
const tarmac = srgb(0x7c7f88)
const pavement = srgb(0xe6dfd0)

// Lays the country over the dunes, wherever it's behind the coast road.
pub fn cover(dunes: Rgb, place: Vec2, sky: Sky) -> Rgb {
  setback = streets.setback_of(place)
  mottle = rough_noise(place * 0.5)
  farmed = (1 - streets.built_up(place.x, setback)) * sky.inside(2.5 - setback)
  green = lawn.mix(fields(place, sky), farmed) * (0.88 + mottle * 0.24)
  street = streets.to_street(place.x, setback)
  dashes = sky.inside(abs(setback) - 0.03) * smoothstep(0, 0.3, sin(place.x * 3.5))
  dunes
    .mix(green, sky.inside(-setback))
    .mix(pavement, sky.inside(street - 0.88))
    .mix(tarmac, sky.inside(street - 0.6) * (1 - dashes * 0.7))
}

// Strips of land are cut into fields at different places, as bricks are laid.
fn fields(place: Vec2, sky: Sky) -> Rgb {
  bent = place.rotate(vec2(0.97, 0.24)) + noise(place * 0.035) * 7
  strip = bent.y / 10
  plot = vec2(bent.x / (12 + paint.patch(vec2(3, strip)) * 9) + floor(strip) * 0.37, strip)
  crop = paint.patch(plot)
  furrows = sin((if fract(crop * 7) < 0.5 { bent.x } else { bent.y }) * 7) * crop * 0.07
  color = pasture.mix(hay, smoothstep(0, 0.8, crop)).mix(wheat, smoothstep(0.78, 0.84, crop))

  to_edge = (vec2(0.5, 0.5) - (plot.map(fract) - 0.5).abs()) * vec2(16, 10)
  bushes = sky.inside(min(to_edge.x, to_edge.y) - 0.08 - noise(place * 1.6) * 0.32)
  (color * (1 + furrows)).mix(hedge, bushes * 0.9)
}

pub data Tree { place: Vec2, radius: F32, color: Rgb }

// Most trees stand in woods, and a few stand alone.
pub fn plant_trees() -> List<Tree> {
  var trees = List<Tree>()
  for seed in 0..50_000 by 5 {
    place = vec2(random(seed) * 272 - 40, random(seed + 1) * 96 + 44)
    setback = streets.setback_of(place)
    is_free = setback > 2.5 and streets.built_up(place.x, setback) < 1
    if is_free and (noise(place * 0.07 + 4) > 0.76 or random(seed + 2) < 0.025) {
      trees.push(Tree {
        place,
        radius: 0.8 + random(seed + 3) * 0.7,
        color: hedge.mix(leaves, random(seed + 4)),
      })
    }
  }

  trees
}

pub fn Tree.quad(self) -> Quad { Quad.square(@place + shadow_way * 0.4, @radius + 0.8) }

pub fn Tree.color_at(self, place: Vec2, sky: Sky) -> Rgba {
  offset = place - @place
  clumps = noise(place * 2.4)
  light = 0.8 - offset.dot(shadow_way) / @radius * 0.5 + clumps * 0.45
  shade = smoothstep(0.2, -0.3, (offset - shadow_way * 0.7).length() - @radius) * 0.45
  paint.with_shadow(
    @color * light,
    sky.inside(offset.length() - @radius * (0.8 + clumps * 0.3)),
    shade,
  )
}
