// Walls are heaps of dark boulders, and barriers are pale concrete blocks.
import math { tau }
import shading { Quad, Rgb, Rgba, Vec2, direction, floor, random, sin, smoothstep, srgb }
import ../rules/grid
import ../rules/works { Work }
import ./paint { Sky, shadow_way }

const granite = srgb(0x6b6a70)
const weathered = srgb(0xa0968a)
const concrete = srgb(0xb9bcbc)

// `laid` is the time at which it appears.
pub data Rock { place: Vec2, radius: F32, turn: F32, sides: F32, color: Rgb, laid: F32 }

// Two rows of rocks go down first, and then a third along the top. They're laid from one end.
pub fn rocks_of(work: Work, started: F32) -> List<Rock> {
  span = work.to - work.from
  count = (span.length() * 0.8).to_int_clamped(1, 100)
  var rocks = List<Rock>()
  for row, offset in [F32(-0.7), 0.7, 0] {
    for k in 0..=count {
      seed = (work.from.x.to_int_clamped(0, 999) * 303 + k * 3 + row) * 4
      progress = F32(k) / F32(count)
      aside = span.normalize_or_zero().perpendicular() * (offset + random(seed) * 0.6 - 0.3)
      stone = if work.kind == :wall { granite.mix(weathered, random(seed + 1)) } else { concrete }
      rocks.push(Rock {
        place: work.from + span * progress + aside,
        radius: 0.48 + random(seed + 2) * 0.32,
        turn: random(seed + 3) * F32(tau),
        sides: if work.kind == :wall { 5 + F32(k % 2) } else { 4 },
        color: stone * (1 - offset.abs() * 0.45),
        laid: started + progress * 0.5 + F32(row) * 0.08,
      })
    }
  }

  rocks
}

pub fn Rock.quad(self) -> Quad { Quad.square(@place, 1.5) }

// Each side of a rock is a flat face, which is lit by how squarely it faces the sun.
pub fn Rock.color_at(self, place: Vec2, sky: Sky) -> Rgba {
  offset = place - @place
  size = smoothstep(0, 0.15, sky.time - @laid)
  face = floor((offset.y.atan2(offset.x + 1e-6) - @turn) / F32(tau) * @sides + 0.5)
  outward = direction(face / @sides * F32(tau) + @turn)
  reach = offset.dot(outward) * (1 + sin(face / @sides * F32(tau) * 2 + @turn) * 0.1)
  light = 1.1 - outward.dot(shadow_way) * smoothstep(0.3, 0.6, reach / @radius) * 0.6
  shade = smoothstep(0.35, -0.1, (offset - shadow_way * 0.3).length() - @radius) * 0.5
  paint.with_shadow(@color * light, sky.inside(reach - @radius * size) * size, shade * size)
}

// The outline of a work that's about to be built, or taken away.
pub data Outline { from: Vec2, to: Vec2, color: Rgb }

pub fn Outline.quad(self) -> Quad { Quad.stroke(@from, @to, 2.5) }

pub fn Outline.color_at(self, place: Vec2, sky: Sky) -> Rgba {
  distance = grid.distance_to_line(place, @from, @to) - 1.5
  @color.with_alpha(max(sky.inside(distance) * 0.3, sky.inside(distance.abs() - sky.pixel)))
}
