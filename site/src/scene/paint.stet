// What all the shaders share: the moment that's being drawn, and a few ways to make marks.
import shading { Rgb, Rgba, Vec2, floor, noise, smoothstep, vec2 }

// The sun is in the northwest, so this is the way that shadows fall.
pub const shadow_way = vec2(0.8, 0.6)
const shadow_color = shading.srgb(0x10222e)

// `pixel` is the width of one pixel in cells, `heading` is the way that the swell runs, and `storm`
// goes from 0 in fair weather to 1.
pub data Sky { time: F32, pixel: F32, heading: Vec2, storm: F32 }

// How much of a pixel is inside a shape, given its distance outside the shape's edge.
pub fn Sky.inside(self, distance: F32) -> F32 { smoothstep(@pixel * 0.7, @pixel * -0.7, distance) }

// Noise with both large and small bumps, from 0 to 1.
pub fn rough_noise(place: Vec2) -> F32 {
  turned = place.rotate(vec2(1.7, 1.3))
  noise(place) * 0.54 + noise(turned + 17) * 0.3 + noise(turned.rotate(vec2(1.7, 1.3))) * 0.16
}

// A random number from 0 to 1, which is the same all over each unit square.
pub fn patch(place: Vec2) -> F32 { noise(place.map(floor)) }

// A shape that covers this much of a pixel, over a shadow that darkens the rest by `shade`.
pub fn with_shadow(color: Rgb, cover: F32, shade: F32) -> Rgba {
  alpha = cover + shade * (1 - cover)
  shadow_color.mix(color, cover / max(alpha, 0.001)).with_alpha(alpha)
}

// How far a point is outside a rectangle, given its offset from the center. The rectangle's first
// size is along `heading`.
pub fn box_distance(offset: Vec2, heading: Vec2, half_size: Vec2) -> F32 {
  max(offset.dot(heading).abs() - half_size.x, offset.cross(heading).abs() - half_size.y)
}

const seaside_colors: List<Rgb> =
  [0xf04e45, 0xffc93c, 0x2f8fe0, 0x22bfae, 0xff8fb0].map(hex => shading.srgb(u32(hex)))

pub fn bright_color(seed: Int) -> Rgb { pick(seaside_colors, seed) }

pub fn pick(colors: [Rgb], seed: Int) -> Rgb {
  colors[(shading.random(seed) * F32(colors.size)).to_int_clamped(0, colors.size - 1)]
}
