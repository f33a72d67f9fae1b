// The helpers with which a test looks at what the GPU has drawn.
import shading { Vec2 }
import test_tabs { BrowserTab, css, wait }
import ./steps { pixel_of }

// The GPU is slow in a test, so a frame is only drawn when there's something to look at.
pub fn draw(tab: BrowserTab) {
  tab.set_gpu_drawing(true)
  wait(200ms)
  tab.set_gpu_drawing(false)
}

pub data Seen { r: Int, g: Int, b: Int }

// The color at a place on the map.
pub fn look(tab: BrowserTab, x: F64, y: F64) -> Seen {
  (across, down) = pixel_of(x, y)
  look_at_pixel(tab, across, down)
}

pub fn look_at_pixel(tab: BrowserTab, x: F64, y: F64) -> Seen {
  color = tab.color_at(css("canvas"), x, y)
  Seen { r: color.r, g: color.g, b: color.b }
}

// The color of each pixel along a row of the map.
pub fn look_across(tab: BrowserTab, from_x: Int, to_x: Int, y: F64) -> List<Seen> {
  List.filled_by((to_x - from_x) * 5, k => look(tab, F64(from_x) + F64(k) / 5.0, y))
}

pub fn look_down(tab: BrowserTab, x: F64, from_y: Int, to_y: Int) -> List<Seen> {
  List.filled_by((to_y - from_y) * 5, k => look(tab, x, F64(from_y) + F64(k) / 5.0))
}

// Every pixel within a cell of a place.
pub fn look_around(tab: BrowserTab, place: Vec2) -> List<Seen> {
  List.filled_by(81, k => look(tab, place.x + F32(k % 9 - 4) / 5, place.y + F32(k / 9 - 4) / 5))
}

pub fn Seen.is_like(self, other: Seen) -> Bool {
  (@r - other.r).abs() + (@g - other.g).abs() + (@b - other.b).abs() < 40
}

pub fn Seen.is_water(self) -> Bool { @b > @r + 30 and @g > @r + 30 }

pub fn Seen.is_sand(self) -> Bool { @r > 190 and @r > @g > @b + 20 > 140 and @r - @g < 40 }

pub fn Seen.is_white(self) -> Bool { min(@r, min(@g, @b)) > 215 }

pub fn Seen.is_stone(self) -> Bool {
  (@r - @b).abs() < 25 and (@r - @g).abs() < 15 and 40 < @r < 215
}

pub fn Seen.is_red(self) -> Bool { @r > @g + 70 and @r > @b + 70 }

pub fn Seen.is_dark(self) -> Bool { max(@r, max(@g, @b)) < 130 }

pub fn Seen.is_green(self) -> Bool { @g > @r + 10 and @g > @b + 10 }

pub fn Seen.is_mark(self) -> Bool { @r > 225 and 180 < @g < 230 and @b < 110 }
