// Buildings, as they look from above.
import shading { Quad, Rgb, Rgba, Vec2, abs, noise, random, smoothstep, srgb, vec2 }
import ../buildings { Building }
import ../streets
import ./paint { Sky, box_distance, shadow_way }

const tiles: List<Rgb> =
  [0xd9633b, 0xc8513a, 0xe5824d, 0xd9633b, 0x62748c, 0xefe6d8].map(hex => srgb(u32(hex)))

const rubble = srgb(0x4a4540)

// `ridge` is the way that the top of the roof runs, and `half_size` is along that and across it.
// `ruin` goes from 0 to 1 as the building falls.
pub data Roof { place: Vec2, ridge: Vec2, half_size: Vec2, color: Rgb, ruin: F32 }

pub fn Roof.new(building: Building, time: F32) -> Roof {
  (seed, is_hut) = (Int(building.seed), building.use == :hut)
  road = streets.road_heading(building.place.x)
  Roof {
    place: building.place,
    ridge: if is_hut or random(seed + 1) < 0.3 { road.perpendicular() } else { road },
    half_size: if is_hut { vec2(0.6, 0.45) } else { vec2(0.95, 0.7) + random(seed + 2) * 0.25 },
    color: if is_hut { paint.bright_color(seed) } else { paint.pick(tiles, seed + 3) },
    ruin: building.fell_at.map(fell => smoothstep(0, 2, time - fell)) else 0,
  }
}

pub fn Roof.quad(self) -> Quad { Quad.square(@place, 3) }

// A falling building crumbles inside a ring of spray, and a home leaves the stumps of its walls.
pub fn Roof.color_at(self, place: Vec2, sky: Sky) -> Rgba {
  offset = place - @place
  outside = box_distance(offset, @ridge, @half_size)
  across = offset.dot(@ridge.perpendicular())
  slope = shading.clamp(across / sky.pixel, -1, 1) * @ridge.perpendicular().dot(shadow_way)
  color = (@color * (0.92 - slope * 0.42)).mix(rubble, @ruin)

  remains = noise(place * 3) + smoothstep(-0.45, -0.15, outside) * (@half_size.x - 0.6)
  cover = sky.inside(outside) * smoothstep(-0.1, 0, remains - @ruin) * (1 - @ruin * 0.35)
  cast = box_distance(offset - shadow_way * @half_size.y * 0.6, @ridge, @half_size)
  standing = paint.with_shadow(color, cover, smoothstep(0.25, -0.1, cast) * 0.55 * (1 - @ruin))
  spray = smoothstep(0.4, 0, abs(offset.length() - 0.8 - @ruin * 1.7)) * @ruin * (1 - @ruin) * 4
  standing.mix(shading.white.opaque(), spray)
}
