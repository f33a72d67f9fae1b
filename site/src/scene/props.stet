// The small things that move about on the map. They're all drawn by one shader.
import shading { Quad, Rgb, Rgba, Vec2, abs, saturate, srgb, vec2, vec3, white }
import ../trucks { Truck }
import ./land
import ./paint { Sky, box_distance, shadow_way }

const truck_yellow = srgb(0xffc21f)
const dark_steel = srgb(0x39414d)
const teak = srgb(0xc98d52)
const sailcloth = srgb(0xfff4dc)

pub type Shape = truck | parasol | dinghy | yacht | gull

// A prop reaches `size` from its middle, and its shadow falls `lift` away.
pub data Prop { shape: Shape, place: Vec2, heading: Vec2, size: F32, color: Rgb, lift: F32 = 0.35 }

pub fn of_truck(truck: Truck) -> Prop {
  dyes = match truck.lot.color {
    :pink => vec3(1, 0, 0)
    :violet => vec3(0, 1, 0)
    else => vec3(0, 0, 1)
  }

  Prop {
    shape: :truck,
    place: truck.place(),
    heading: truck.heading(),
    size: 1.9 * saturate(truck.progress() / 2),
    color: if truck.is_loaded() { land.dye_color(dyes) } else { dark_steel },
  }
}

pub fn Prop.quad(self) -> Quad {
  Quad.square(@place + shadow_way * @lift / 2, @size * 1.2 + @lift / 2)
}

pub fn Prop.color_at(self, place: Vec2, sky: Sky) -> Rgba {
  (body, shadow) = (@mark_at(place), @mark_at(place - shadow_way * @lift))
  paint.with_shadow(
    body.color,
    sky.inside(body.outside * @size),
    sky.inside(shadow.outside * @size) * 0.35,
  )
}

// How far a point is outside a shape, and the shape's color there.
data Mark { outside: F32, color: Rgb }

// Each shape is drawn in a square from -1 to 1, and faces along x.
fn Prop.mark_at(self, place: Vec2) -> Mark {
  offset = (place - @place) / max(@size, 0.001)
  point = vec2(offset.dot(@heading), offset.cross(@heading))
  match @shape {
    :truck => truck_mark(point, @color)
    :parasol => parasol_mark(point, @color)
    :dinghy => hull_mark(point, @color)
    :yacht => yacht_mark(point)
    :gull => gull_mark(point)
  }
}

fn truck_mark(point: Vec2, load: Rgb) -> Mark {
  is_load = box_distance(point + vec2(0.3, 0), vec2(1, 0), vec2(0.6, 0.32)) < 0
  is_windshield = 0.68 < point.x < 0.84
  Mark {
    outside: box_distance(point, vec2(1, 0), vec2(1, 0.42)),
    color: if is_load { load } else if is_windshield { dark_steel } else { truck_yellow },
  }
}

fn parasol_mark(point: Vec2, color: Rgb) -> Mark {
  is_stripe = point.x * point.y * (abs(point.x) - abs(point.y)) > 0.02
  Mark { outside: point.length() - 1, color: if is_stripe { white } else { color } }
}

fn hull_mark(point: Vec2, deck: Rgb) -> Mark {
  outside = max(abs(point.y) - 0.42 * (1 - ((point.x + 0.25) / 1.25).powi(2)), -0.9 - point.x)
  Mark { outside, color: if outside > -0.12 { white } else { deck } }
}

// The sail is a crescent, which is one circle with another cut out of it.
fn yacht_mark(point: Vec2) -> Mark {
  hull = hull_mark(point * vec2(1, 1.35), teak)
  sail = max((point - vec2(-0.2, 0.1)).length() - 0.7, 1.1 - (point - vec2(-0.65, -0.45)).length())
  Mark { outside: min(hull.outside, sail), color: if sail < 0.05 { sailcloth } else { hull.color } }
}

fn gull_mark(point: Vec2) -> Mark {
  span = abs(point.y)
  wing = max(abs(point.x - 0.2 + abs(span - 0.35) * 0.6) - 0.17 * (1.2 - span), span - 1)
  body = (point * vec2(0.35, 1)).length() - 0.13
  Mark { outside: min(wing, body), color: if span > 0.85 { dark_steel } else { white } }
}
