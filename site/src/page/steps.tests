// The helpers with which a test opens the page, works it and reads its words.
import test_tabs { BrowserTab, becomes_true, css, open_blank_tab, wait }

// ## Opening it

pub const untouched = "An untouched coast"

// No frame has come yet, so it's still day 360.
pub fn load_page(is_touch: Bool = false) -> BrowserTab {
  tab = open_blank_tab()
  if is_touch { tab.add_touch_screen() }
  tab.add_gpu()
  tab.resize(960, 600)
  tab.set_frame_rate(10)
  tab.set_gpu_drawing(false)
  tab.visit("/")
  tab
}

// This waits for the first frames. If it's paused, no day has passed in them.
pub fn open_page(
  story: Str? = none,
  is_paused: Bool = false,
  is_touch: Bool = false,
) -> BrowserTab {
  tab = load_page(is_touch: is_touch)
  if is_paused { tab.click("Pause") }
  wait(400ms)
  if story is some(label) { start_over(tab, label) }
  tab
}

// ## Working it

pub fn start_over(tab: BrowserTab, story: Str) {
  for label in ["Start over", story] { tab.click(label) }
  wait(400ms)
}

// It's paused afterward.
pub fn fast_forward(tab: BrowserTab, time: Duration) {
  tab.click("Fast forward")
  wait(time)
  tab.click("Pause")
}

// The window is 192 cells by 120, at five pixels to a cell, and its top is 17 cells above the map.
pub fn pixel_of(x: F64, y: F64) -> (F64, F64) { (x * 5.0, (y + 17.0) * 5.0) }

pub fn point(tab: BrowserTab, x: F64, y: F64) {
  (across, down) = pixel_of(x, y)
  tab.point_at(css("canvas"), across, down)
}

pub fn click_at(tab: BrowserTab, target: Str, across: F64, down: F64) {
  tab.point_at(target, across, down)
  tab.pointer_down()
  tab.pointer_up()
}

pub fn click_map(tab: BrowserTab, x: F64, y: F64) {
  (across, down) = pixel_of(x, y)
  click_at(tab, css("canvas"), across, down)
}

pub fn click_with(tab: BrowserTab, tool: Str, x: F64, y: F64) {
  tab.click(tool)
  click_map(tab, x, y)
  wait(200ms)
}

pub fn drag_pixels(tab: BrowserTab, from: (F64, F64), to: (F64, F64)) {
  tab.point_at(css("canvas"), from.0, from.1)
  tab.pointer_down()
  tab.point_at(css("canvas"), to.0, to.1)
  tab.pointer_up()
}

pub fn drag_with(tab: BrowserTab, tool: Str, from: (F64, F64), to: (F64, F64)) {
  tab.click(tool)
  drag_pixels(tab, pixel_of(from.0, from.1), pixel_of(to.0, to.1))
}

// With a finger it taps, and with a mouse it clicks.
pub fn press_on(tab: BrowserTab, target: Str, is_touch: Bool) {
  wait(600ms)  // Anything quicker could be taken for the rest of a double click.
  if is_touch { tab.tap(target) } else { tab.click(target) }
}

pub fn hold(tab: BrowserTab, chord: Str, repeats: Int) {
  pressed = chord.split('+').list()
  for key in pressed { tab.key_down(key) }
  for _ in 0..repeats { tab.key_repeat(pressed[pressed.size - 1]) }
  for key in pressed.reversed() { tab.key_up(key) }
}

pub fn undo_by(tab: BrowserTab, key: Str) {
  tab.press(key)
  wait(300ms)
}

pub fn wait_for_answers(tab: BrowserTab) {
  expect becomes_true(10s, () => tab.count(css(".answers p")) == 4)
}

pub fn choose_on_opening_page(tab: BrowserTab) {
  tab.press("w")
  wait_for_answers(tab)
  tab.click("Upton's wall")
}

// ## Reading it

pub fn cards_in(tab: BrowserTab) -> List<Text> { tab.texts(css("li strong")) }

pub fn notices_in(tab: BrowserTab) -> List<Text> { tab.texts(css("[role=alert] .notice")) }

pub fn table_in(tab: BrowserTab) -> List<Text> {
  tab.texts(css("dialog tbody :is(th, td)")).chunks(5).map(cells => cells.join(" | "))
}

pub fn number_in(figure: Str) -> Int {
  figure.replace(",", "").to_int() else panic("it's a number")
}

// How many loads have left the quarry, once the trucks have had time to arrive.
pub fn loads_tipped(tab: BrowserTab) -> Int {
  wait(3s)
  (1_080_000 - number_in(tab.texts(css("dd"))[3])) / 6000
}
