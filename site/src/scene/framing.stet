// Which part of the map the window shows. The whole length of the coast is always in view.
import shading { Camera2d, Vec2, vec2 }
import ../rules/grid

const middle = vec2(F32(grid.columns) / 2, 43)
const least_rows = 88

// In a tall window the map is turned a quarter turn, with the sea on the right.
pub data Framing { camera: Camera2d, is_turned: Bool }

pub fn Framing.new(width: F32, height: F32) -> Framing {
  aspect = max(width, height) / max(min(width, height), 1)
  rows = max(F32(grid.columns) / aspect, least_rows)
  size = vec2(rows * aspect, rows)
  Framing { camera: Camera2d { top_left: middle - size / 2, size }, is_turned: height > width }
}

// A spot in the window runs from (0, 0) at its top left to (1, 1). This gives the same spot in a
// picture that has north at the top.
pub fn Framing.upright(self, spot: Vec2) -> Vec2 {
  if @is_turned { vec2(spot.y, 1 - spot.x) } else { spot }
}

pub fn Framing.place_at(self, spot: Vec2) -> Vec2 {
  @camera.top_left + @upright(spot) * @camera.size
}

pub fn Framing.spot_of(self, place: Vec2) -> Vec2 {
  upright = (place - @camera.top_left) / @camera.size
  if @is_turned { vec2(1 - upright.y, upright.x) } else { upright }
}

test "any window shows the whole map, and finds a place where it shows it" {
  (width, height) = each((1440, 900), (2560, 700), (390, 800), (500, 500))
  framing = Framing(F32(width), F32(height))
  for place in [vec2(1, 1), vec2(191, 1), vec2(191, 79)] {
    spot = framing.spot_of(place)
    expect 0 < spot.x < 1 and 0 < spot.y < 1
    expect (framing.place_at(spot) - place).length() < 0.01
  }
}
