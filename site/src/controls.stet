// What the viewer has chosen, and the orders that the world hasn't carried out yet. While an
// inquiry is open, no choice is heard and no order is taken, so it ends with all of them as they
// were.
import shading { Vec2 }
import ./asking
import ./rules/weather { Slant }
import ./stories { Story }
import ./tools { Gesture, Tool }
import ./world { Order, Pace }

pub var tool = Tool.wall
pub var shows_ghost = true
pub var shows_help = false
pub var pace = Pace.steady
pub var slant: Slant = weather.usual_slant

// These are places on the map.
var pointer: Vec2? = none
var pressed_at: Vec2? = none

// The id of the finger, pen or mouse that's pressed on the map. Until it lifts, no other is heard.
var holder: Int? = none

var orders: List<Order> = []
pub var next_story: Story? = none

// What would be done if the pointer were let go now.
pub live gesture: Gesture? =
  @pointer.map(to => Gesture { tool: @tool, from: @pressed_at else to, to })

pub fn choose(chosen: Tool) {
  if not asking.is_open { @tool = chosen }
}

pub fn show_ghost(is_shown: Bool) {
  if not asking.is_open { @shows_ghost = is_shown }
}

pub fn show_help(is_shown: Bool) { @shows_help = is_shown }

pub fn set_pace(chosen: Pace) {
  if not asking.is_open { @pace = chosen }
}

pub fn ask() {
  put_down()
  asking.open()
}

pub fn turn_swell(chosen: Slant) {
  if asking.is_open { return }
  @slant = chosen
  give(:turn_swell(chosen))
}

pub fn give(order: Order) {
  if not asking.is_open { @orders.push(order) }
}

pub fn take_orders() -> List<Order> {
  if @orders.is_empty() { [] } else { replace(edit @orders, []) }
}

pub fn start_over(story: Story) {
  (@next_story, @slant) = (story, weather.usual_slant)
  @orders.clear()
  asking.close()
}

pub fn take_story() -> Story? { @next_story.take() }

fn hears(id: Int) -> Bool { not asking.is_open and (@holder is none or @holder == id) }

pub fn point_at(id: Int, place: Vec2) {
  if @holder is none { @pressed_at = none }  // That ends a drag that the keys began.
  if hears(id) { @pointer = place }
}

pub fn press_at(id: Int, place: Vec2) {
  if hears(id) { (@pointer, @pressed_at, @holder) = (place, place, id) }
}

pub fn release(id: Int) {
  if @holder == id { use_tool() }
  leave(id)
}

pub fn leave(id: Int) {
  if hears(id) { put_down() }
}

pub fn put_down() { (@pointer, @pressed_at, @holder) = (none, none, none) }

// The arrow keys start from the middle of the shore.
pub fn nudge(step: Vec2, is_dragging: Bool) {
  if asking.is_open { return }
  from = @pointer else shading.vec2(96, 30)
  @pressed_at = if is_dragging { @pressed_at else from } else { none }
  @pointer = tools.onto_map(from + step)
}

pub fn use_tool() {
  if @gesture is some(done) { give(:use_tool(done)) }
  (@pressed_at, @holder) = (none, none)
}
