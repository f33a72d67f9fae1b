// The shoreline that the coast would have had, and the beach that's been gained or lost against it.
import shading { Rgb, Vec2, abs, fract, sin, smoothstep, srgb }
import ../engine { waterline }
import ./chart { Reading }
import ./paint { Sky }

const gained = srgb(0x16b062)
const lost = srgb(0xf5382c)
const ink = srgb(0x10304a)

// `ghost_slope` is how much the ghost's height changes from this pixel to the next.
pub fn overlay(color: Rgb, here: Reading, ghost_slope: Vec2, is_rerun: Bool, sky: Sky) -> Rgb {
  is_land = smoothstep(-0.01, 0.01, here.height - waterline)
  was_land = smoothstep(-0.01, 0.01, here.ghost_height - waterline)

  // The two are hatched in opposite ways, so that they don't differ by color alone. A gain is
  // lighter over tipped sand, whose own color would be hidden.
  dyed = smoothstep(0, 0.08, here.dyes.x + here.dyes.y + here.dyes.z)
  gain = is_land * (1 - was_land) * (0.2 + hatch(here.place.x + here.place.y, sky) * 0.62)
    * (1 - dyed * 0.75)
  loss = was_land * (1 - is_land) * (0.12 + hatch(here.place.x - here.place.y, sky) * 0.85)
  shoreline(color.mix(gained, gain).mix(lost, loss), here, ghost_slope, is_rerun, sky)
}

// A dashed line, which fades out wherever the two coasts agree. A rerun's doesn't, since it's news
// that a suspect made no difference there.
fn shoreline(color: Rgb, here: Reading, ghost_slope: Vec2, is_rerun: Bool, sky: Sky) -> Rgb {
  distance = abs(here.ghost_height - waterline) / max(ghost_slope.length() / sky.pixel, 0.01)
  along = if abs(ghost_slope.y) > abs(ghost_slope.x) { here.place.x } else { here.place.y }
  shown = if is_rerun { 1 } else { smoothstep(0.01, 0.06, abs(here.height - here.ghost_height)) }
  dashes = ink.mix(shading.white, smoothstep(-0.2, 0.2, sin(along * 3)))
  color.mix(dashes, sky.inside(distance - max(0.19, sky.pixel * 0.8)) * shown)
}

fn hatch(across: F32, sky: Sky) -> F32 { sky.inside(abs(fract(across / 1.4) - 0.5) - 0.19) }
