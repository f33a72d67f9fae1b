// The plan of the coast road and of the towns' streets. Both the shaders and the buildings go by
// it.
import shading { Vec2, abs, round, sin, smoothstep, vec2 }
import ./rules/towns { Town }

// A town's side streets are this far apart, and its back street is this far from the coast road.
const block_width = 10
const block_depth = 7

fn road_at(x: F32) -> F32 {
  round_bay = smoothstep(110, 142, x) * 28 - smoothstep(156, 204, x) * 26
  43.5 + sin(x * 0.06 + 0.5) * 1.5 + smoothstep(60, 130, x) * 2 + round_bay
}

// The way that the coast road runs, going east.
pub fn road_heading(x: F32) -> Vec2 {
  vec2(1, road_at(x + 0.5) - road_at(x - 0.5)).normalize_or_zero()
}

// How far a place is inland of the coast road. It's negative on the beach.
pub fn setback_of(place: Vec2) -> F32 { (place.y - road_at(place.x)) * road_heading(place.x).x }

pub fn set_back(x: F32, setback: F32) -> Vec2 { vec2(x, road_at(x) + setback / road_heading(x).x) }

// How far east or west it is to the center of the nearest town.
pub fn from_center(x: F32) -> F32 {
  min(
    min(abs(x - Town.upton.center), abs(x - Town.middlewick.center)),
    min(abs(x - Town.netherby.center), abs(x - Town.last_haven.center)),
  )
}

// This is 1 in a town, and 0 out in the country.
pub fn built_up(x: F32, setback: F32) -> F32 {
  smoothstep(1.04, 0.96, vec2(from_center(x) / 19, (setback - 3) / 13).length())
}

// How far it is to the middle of the nearest street.
pub fn to_street(x: F32, setback: F32) -> F32 {
  along = from_center(x)
  back = vec2(max(along - block_width, 0), setback - block_depth).length()
  across = along - min(round(along / block_width), 1) * block_width
  side = vec2(across, setback - shading.clamp(setback, 0, block_depth)).length()

  // The coast road is a little wider than the rest.
  min(abs(setback), min(back, side) + 0.15)
}

test "a place that's set back from the road is found to be that far back" {
  x = F32(each(10, 128, 180))
  expect abs(setback_of(set_back(x, 5)) - 5) < 0.001
}
