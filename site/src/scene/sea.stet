// The water: its depths, the swell that rolls over them, and the surf.
import math { tau }
import shading {
  Rgb, Rgba, abs, cos, exp, fract, noise, saturate, sin, smoothstep, sqrt, srgb, vec2,
}
import ./chart { Reading }
import ./paint { Sky, rough_noise }
import ../engine { waterline }

const wavelength = 8.5
const wave_speed = 3.6

const shallows = srgb(0x5fd6c6)
const shelf = srgb(0x1aa3b4)
const deep = srgb(0x0c5486)
const lagoon = srgb(0x3fb3a6)
const stormy = srgb(0x274a58)
const sky_light = srgb(0x8fe6f5)
pub const foam_color = srgb(0xf8fdff)

// Lays the sea over the ground, which shows through it in the shallows.
pub fn flood(ground: Rgb, here: Reading, sky: Sky) -> Rgb {
  if here.height > waterline + 0.3 { return ground }

  // Each wave runs quickly up the beach, and then drains slowly away.
  age = wave_age(here, sky)
  vigor = sqrt(max(here.energy, 0))
  run_up = smoothstep(0, 0.25, age) * smoothstep(1, 0.25, age)
  depth = waterline + (run_up - 0.3) * vigor * 0.16 - here.height
  dampness = smoothstep(0.07 + vigor * 0.2, 0.02 + vigor * 0.12, here.height - waterline)
  beach = ground * shading.white.mix(shading.rgb(0.7, 0.66, 0.6), dampness)

  clarity = exp(-max(depth, 0) * 4.2) * smoothstep(-12, -3, here.inland)
  water = lit_by_waves(body_color(here, sky).mix(beach, clarity * 0.8), age, here, sky)
  edge = smoothstep(0.02 + vigor * 0.08, 0.01, depth) * saturate(0.15 + vigor * 1.5)
  surface = water.mix(foam_color, max(surf(age, here, sky), edge * 0.9))
  beach.mix(surface, smoothstep(-0.1, 0.1, depth / sky.pixel))
}

// How long ago a crest passed, as a share of the time between two.
fn wave_age(here: Reading, sky: Sky) -> F32 {
  wobble = noise(here.place * 0.045 + sky.time * 0.03) * 4.5 + noise(here.place * 0.22) * 0.8
  distance = (here.place - vec2(96, 36)).dot(sky.heading) + here.lag + wobble
  fract((sky.time * wave_speed - distance) / wavelength)
}

fn body_color(here: Reading, sky: Sky) -> Rgb {
  reefs = rough_noise(here.place * vec2(0.06, 0.1))
  offshore = -here.inland * (0.7 + reefs * 0.6)
  open =
    shallows.mix(shelf, smoothstep(1, 13, offshore)).mix(deep, 1 - exp(-max(offshore - 7, 0) / 15))
  weed = smoothstep(0.56, 0.7, reefs) * smoothstep(5, 10, offshore) * smoothstep(36, 12, offshore)
  (open * (1 - weed * 0.2))
    .mix(lagoon, smoothstep(0.35, 0.05, here.energy) * 0.3)
    .mix(stormy, sky.storm * 0.55)
}

// The faces of the waves catch the light in proportion to their energy, so a shadow looks glassy.
fn lit_by_waves(color: Rgb, age: F32, here: Reading, sky: Sky) -> Rgb {
  drifted = here.place - vec2(0.3, 0.9) * sky.time
  chop = rough_noise(drifted * vec2(0.55, 1.0) + sin(age * F32(tau)) * 0.25)
  sets = 0.45 + noise(drifted * 0.06) * 1.1
  swell = (cos((age - 0.12) * F32(tau)) + sin(age * F32(tau) * 2) * 0.4) * sets
  size = min(here.energy * 1.9, 1.4)
  twinkle = noise(here.place * vec2(2, 3.5) + sky.time * 0.8)
  glint = smoothstep(0.72, 1, chop + swell * 0.1) * smoothstep(0.55, 0.9, twinkle) * size
  crest = smoothstep(0, 0.04, age) * smoothstep(0.25, 0.03, age) * sets * size * chop
  (color * (1 + swell * size * 0.21 + (chop - 0.5) * (0.08 + size * 0.32))).mix(
    sky_light,
    glint * 0.35 + crest * 0.1,
  )
}

// A wave breaks where the water is shallow for its size, and leaves lace behind it as it goes.
fn surf(age: F32, here: Reading, sky: Sky) -> F32 {
  patchy = noise(here.place * 0.16 + vec2(sky.time * 0.1, 0))
  reach = 1 + here.energy * (7 + patchy * 9)
  whitecaps = smoothstep(0.6, 1, here.energy) * smoothstep(0.5, 0.9, patchy) * 0.75
  breaking = max(smoothstep(reach, reach * 0.45, -here.inland), whitecaps)
  amount = breaking * smoothstep(0.04, 0.4, here.energy)
    * (smoothstep(0, 0.05, age) * exp(-age * 3.4) * 1.1 + 0.17)
  lace(amount, here, sky)
}

// The white water that each wave throws up, at this distance from the middle of a wall or barrier.
pub fn spray(distance: F32, here: Reading, sky: Sky) -> Rgba {
  age = wave_age(here, sky)
  burst = 0.35 + smoothstep(0, 0.08, age) * exp(-age * 3)
  amount = smoothstep(3.6, 0.8, distance) * burst * min(here.energy * 3, 1.3)
  is_wet = smoothstep(waterline, waterline - 0.1, here.height)
  foam_color.with_alpha(lace(amount, here, sky) * is_wet)
}

// Thick foam is solid white, and it breaks up into threads as it thins.
fn lace(amount: F32, here: Reading, sky: Sky) -> F32 {
  holes = abs(rough_noise(here.place * 0.9 - vec2(0, sky.time * 0.25)) - 0.5) * 2.6
  smoothstep(0, 0.45, amount - holes - 0.06) * saturate(amount * 2.2)
}
