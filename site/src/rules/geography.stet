// The coast as it is on the first day: a long beach, and then a bay with a spit starting across it.
import shading { Vec2, exp, sin, smoothstep, vec2 }
import ./grid { Cell }
import ./pile { Grains }

// The row at which the sea first meets the mainland.
pub fn shore_at(x: F32) -> F32 {
  bay = smoothstep(127, 141, x) * 26 - smoothstep(158, 200, x) * 25
  37 + sin(x * 0.06 + 0.5) * 1.5 + smoothstep(60, 130, x) * 2 + bay
}

pub fn sand_at(cell: Cell) -> Grains {
  share = 1 / (1 + exp(-distance_inland(grid.center_of(cell)) / 1.2))
  (share * pile.full).round().to_int_clamped(0, pile.full)
}

fn distance_inland(place: Vec2) -> F32 {
  tilt = shore_at(place.x + 0.5) - shore_at(place.x - 0.5)
  mainland = (place.y - shore_at(place.x)) / vec2(1, tilt).length()
  spit = 2.6 - grid.distance_to_line(place, vec2(120, 43), vec2(137, 43.5))
  max(mainland, spit)
}

expect sand_at(grid.cell_at(50, 5)) == 0
expect sand_at(grid.cell_at(50, 70)) == pile.full

// The spit has water behind it.
expect sand_at(grid.cell_at(136, 43)) > pile.sea_level > sand_at(grid.cell_at(136, 50))
