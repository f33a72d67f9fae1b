// The ground: sand of every color, and the dunes behind it.
import shading { Rgb, Vec3, noise, saturate, sin, smoothstep, sqrt, srgb }
import ./chart { Reading }
import ./country
import ./paint { Sky, rough_noise }

const dry_sand = srgb(0xf6e2b0)
const low_sand = srgb(0xecce92)
const pink_sand = srgb(0xff5fa2)
const violet_sand = srgb(0x8f62f5)
const orange_sand = srgb(0xff861f)
const marram = srgb(0xa9b86a)
const scrub = srgb(0x7a9e55)

pub fn ground(here: Reading, sky: Sky) -> Rgb {
  if here.grass + here.turf == 0 { return sand(here) }
  tufts = rough_noise(here.place * shading.vec2(0.6, 1.1))
  grass =
    marram.mix(scrub, smoothstep(0.35, 0.7, rough_noise(here.place * 0.2))) * (0.8 + tufts * 0.4)
  dunes = sand(here).mix(grass, smoothstep(0, 0.22, here.grass * 0.72 - tufts) * 0.9)

  // The sea takes the fields and the road in ragged bites.
  dunes.mix(country.cover(dunes, here.place, sky), smoothstep(0, 0.1, here.turf - tufts * 0.9))
}

fn sand(here: Reading) -> Rgb {
  grain = noise(here.place * 5)
  ridges = sin(here.inland * 3.2 + noise(here.place * 0.3) * 5) * 0.025
  natural = low_sand.mix(dry_sand, smoothstep(0.6, 1, here.height))

  // The square root lets even a trace of colored sand show.
  tint = saturate(sqrt(max(here.dyes.x + here.dyes.y + here.dyes.z, 0)) * (1.5 + grain * 1.5))
  natural.mix(dye_color(here.dyes), tint * 0.95) * (0.95 + grain * 0.08 + ridges)
}

// The commonest dye counts for more than its share, so that a mixture doesn't turn to mud.
pub fn dye_color(dyes: Vec3) -> Rgb {
  weights = dyes * dyes + 1e-9
  (pink_sand * weights.x + violet_sand * weights.y + orange_sand * weights.z)
    / (weights.x + weights.y + weights.z)
}
