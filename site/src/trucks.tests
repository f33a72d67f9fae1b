import random
import shading { vec2 }
import ./rules/coast
import ./rules/pile { Pile }
import ./rules/works { Kind, Work }
import ./world {
  World, cards, click, drag, in_quarry, pink_tipped, steps_in, story_on, tip_at_once,
  wait_for_trucks,
}

const cut_off = "No truck goes there, since a wall cuts it off from the shore."
const no_more = "The quarry has no more pink sand."
pub const no_room = "A truck had no room to tip all its sand, so the rest goes back to the quarry."

fn Truck.destination(self) -> Vec2 { @route[@route.size - 1] }

fn pink_places(world: World) -> List<Vec2> {
  cells: List<Cell> = List.filled_by(grid.cell_count, cell => cell)
  cells.filter(cell => world.snapshot.pink[cell] > 0).map(cell => grid.center_of(cell))
}

data Square { corner: Vec2, side: F32 }

// Both are at Middlewick. The larger goes from the open sea to behind the road.
const by_the_shore = Square { corner: vec2(50, 24), side: 24 }
const sea_to_road = Square { corner: vec2(50, 18), side: 32 }

fn place_in(edit dice: random.Rng, square: Square) -> Vec2 {
  square.corner + vec2(F32(dice.float()), F32(dice.float())) * square.side
}

// ## One truck's drive

test "a truck keeps to dry land, arrives once, and leaves" {
  // The second is off the spit's tip, and the straight way there is across the bay.
  (toward, edge) =
    each((vec2(70, 30), vec2(70, 36)), (vec2(143, 43), vec2(139, 43)), (vec2(0, 60), vec2(0, 38)))
  snapshot = engine.start().snapshot()
  var truck = send(Lot { color: :pink }, toward, snapshot) else panic("there's a shore")
  var arrivals = 0
  for _ in 0..200 {
    if truck.has_left() { break }
    expect snapshot.is_dry(truck.place())
    if truck.drive(0.05) { arrivals += 1 }
  }

  expect arrivals == 1 and truck.has_left()
  expect (truck.destination() - edge).length() < 2
}

test "a truck that's turned back leaves from where it was, with its load, and never tips" {
  snapshot = engine.start().snapshot()
  var truck = send(Lot { color: :pink }, vec2(70, 30), snapshot) else panic("there's a shore")
  expect not truck.drive(each(0.1, 0.5, 1.2))
  before = copy truck
  truck.turn_back()
  expect (truck.place() - before.place()).length() < 0.01
  expect truck.heading().dot(before.heading()) < -0.99
  for _ in 0..30 { expect not truck.drive(0.05) and truck.is_loaded() }
  expect truck.has_left()
}

test "a truck that has tipped goes on just as it was, if it's turned back" {
  snapshot = engine.start().snapshot()
  var truck = send(Lot { color: :pink }, vec2(70, 30), snapshot) else panic("there's a shore")
  while not truck.drive(0.05) {}
  before = copy truck
  truck.turn_back()
  expect truck == before and not truck.is_loaded()
}

// ## The shore that a truck goes to

// Whether a walk from one place to the other keeps well clear of a work.
fn keeps_clear(work: Work, from: Vec2, to: Vec2) -> Bool {
  List.filled_by(401, step => from.mix(to, F32(step) / 400)).all(at => work.distance_to(at) > 1.1)
}

// The work has water under all of it, as one does that the beach has grown along.
test "a truck stops by water that can be seen, and no clear shore is nearer" (
  kind: Kind,
  seed: u32,
) {
  set_time_limit(10m)
  var snapshot = engine.start().snapshot(), dice = random.new(seed)
  work = Work {
    kind,
    from: place_in(edit dice, by_the_shore),
    to: place_in(edit dice, by_the_shore),
  }

  aim = place_in(edit dice, by_the_shore)
  snapshot.works = [work]
  for cell in 0..grid.cell_count {
    if work.stands_in(cell) { snapshot.heights[cell] = 0 }
  }

  stop = send(Lot { color: :pink }, aim, snapshot)?.destination() else return
  var is_by_water = false
  for cell in 0..grid.cell_count {
    for side in Side.all {
      next = grid.neighbor(cell, side)
      (land, water) = (grid.center_of(cell), grid.center_of(next))
      if snapshot.is_dry(water) or work.stands_in(next) { continue }
      if land == stop { is_by_water = true }
      if snapshot.is_dry(land) and (land - aim).length() < (stop - aim).length() {
        expect not keeps_clear(work, aim, land) or not keeps_clear(work, aim, water)
      }
    }
  }

  expect is_by_water
}

test "a truck goes to the open shore, and not to a wall that the beach has grown along" {
  set_time_limit(10m)
  var world = story_on(:first_wall, 5400)
  expect cards(world)[0] == 76
  click(edit world, :pink, 35, 36)
  wait_for_trucks(edit world)
  expect pink_tipped(world) == coast.load and pink_places(world).all(place => place.x < 42)
  expect cards(world)[0] > 76 and world.take_notices().is_empty()
}

test "no truck goes to a place that's walled off from every shore, and a notice says so" {
  // One pen is on land, and the other is at sea.
  y = F32(each(50, 10))
  var world = World()
  corners = [vec2(60, y), vec2(80, y), vec2(70, y + 15), vec2(60, y)]
  for k in 0..3 { drag(edit world, :wall, corners[k], corners[k + 1]) }
  click(edit world, :pink, 70, y + 5)
  expect world.fleet.trucks.is_empty() and steps_in(world).size == 3
  expect world.take_notices() == [cut_off]
}

test "the trucks of a drag that a wall doesn't cut off still go, and are undone as one" {
  var world = World()
  drag(edit world, :wall, vec2(76, 16), vec2(120, 16))
  drag(edit world, :pink, vec2(58, 14), vec2(98, 14))
  expect world.fleet.trucks.size == 6 and world.take_notices() == List<Text>.filled(5, cut_off)
  wait_for_trucks(edit world)
  expect in_quarry(world) == 1_044_000 and cards(world) == [3, 15, 0, 0]

  world.obey(:undo)
  expect in_quarry(world) == 1_080_000 and cards(world) == [0, 0, 0, 0]
  expect world.snapshot.works.size == 1
}

// ## Which side of a wall sand goes to

test "a truck that's sent to a wall tips all of its load, and none of it under the wall" {
  var world = World()
  drag(edit world, :wall, vec2(70, 44), vec2(70, 23))
  before = copy world.snapshot
  click(edit world, :pink, 70, 35)
  wait_for_trucks(edit world)
  expect world.snapshot.quarry == Pile { ..before.quarry, pink: before.quarry.pink - coast.load }
  for row in 22..45 {
    for cell in [grid.cell_at(69, row), grid.cell_at(70, row)] {
      expect world.snapshot.heights[cell] == before.heights[cell]
    }
  }

  expect world.snapshot.pink[grid.cell_at(68, 35)] > 0.3
  expect world.snapshot.ghost_heights == before.ghost_heights
}

test "trucks that tip beside a wall put no sand on its other side" {
  var world = World()
  drag(edit world, :wall, vec2(70, 44), vec2(70, 23))
  for _ in 0..4 { click(edit world, :pink, 68, 35) }
  wait_for_trucks(edit world)
  expect world.snapshot.quarry.pink == world.snapshot.quarry.violet - 4 * coast.load
  for cell, share in world.snapshot.pink { expect share == 0 or cell % grid.columns < 69 }
}

test "sand that's sent east of Upton's wall all goes to Middlewick, though Upton's beach is nearer" {
  set_time_limit(10m)
  (day, east, loads, before) = each((3600, 66, 6, [57, -45, -16, -1]), (360, 46, 1, [5, -3, 0, 0]))
  var world = story_on(:first_wall, day)
  expect cards(world) == before
  drag(edit world, :pink, vec2(46, 29), vec2(F32(east), 29))
  wait_for_trucks(edit world)
  expect cards(world)[0] == before[0] and cards(world)[1] > before[1]
  expect pink_tipped(world) == loads * coast.load and pink_places(world).all(place => place.x > 42)
}

// Whether a walk from one place to the other goes over the middle of a wall that it didn't start
// on.
fn is_across(wall: Work, from: Vec2, to: Vec2) -> Bool {
  steps = ((to - from).length() * 10).to_int_clamped() + 1
  walk = List.filled_by(steps + 1, step => from.mix(to, F32(step) / F32(steps)))
  wall.distance_to(from) >= works.half_width and walk.any(place => wall.distance_to(place) < 0.1)
}

// The last wall is built while the trucks are on their way.
test "whatever walls there are, no sand is tipped across one from the place pointed at" (
  seed: u32,
) {
  set_time_limit(10m)
  var world = World(), dice = random.new(seed)
  for _ in 0..2 {
    drag(edit world, :wall, place_in(edit dice, sea_to_road), place_in(edit dice, sea_to_road))
  }

  aim = place_in(edit dice, sea_to_road)
  for _ in 0..3 { drag(edit world, :pink, aim, aim) }
  drag(edit world, :wall, place_in(edit dice, sea_to_road), place_in(edit dice, sea_to_road))
  wait_for_trucks(edit world)
  for place in pink_places(world) {
    expect not world.snapshot.works.any(wall => is_across(wall, aim, place))
  }
}

// The first dry row here is the 36th, so these have water under both their rows, one, or neither.
test "sand is tipped off a seawall, on the side pointed at, and then from the beach that it makes" {
  y = F32(each(35, 36, 37))
  var world = World()
  drag(edit world, :wall, vec2(48, y), vec2(92, y))
  for _ in 0..3 {
    click(edit world, :pink, 70, 25)
    wait_for_trucks(edit world)
  }

  expect pink_tipped(world) == 3 * coast.load and world.take_notices().is_empty()
  expect pink_places(world).all(place => place.y < y - 1 and (place.x - 70).abs() < 6)
}

test "a place on a seawall is served from the side that has water" {
  var world = World()
  drag(edit world, :wall, vec2(48, 36), vec2(92, 36))
  click(edit world, :pink, 70, each(35.2, 36, 36.8))
  wait_for_trucks(edit world)
  expect pink_tipped(world) == coast.load
  expect pink_places(world).all(place => place.y < 35 and (place.x - 70).abs() < 6)
}

// ## The quarry, and loads that fall short

test "trucks tip their loads on arriving, until the quarry is empty" {
  var world = World()
  before = world.snapshot.tally
  for _ in 0..5 { drag(edit world, :violet, vec2(10, 30), vec2(120, 30)) }
  expect world.fleet.trucks.size == 60 and world.take_notices().is_empty()
  click(edit world, :violet, 10, 30)
  expect world.take_notices() == ["The quarry has no more violet sand."]
  expect world.snapshot.tally == before

  for _ in 0..100 { world.step(0.1, :paused) }
  expect world.fleet.trucks.is_empty() and world.weather.day == 0
  expect world.snapshot.tally.quarry == before.quarry - 60 * coast.load
  expect world.take_notices().is_empty()
}

test "loads that are on their way only use up their own color" {
  var world = World()
  for _ in 0..5 { drag(edit world, :violet, vec2(10, 30), vec2(120, 30)) }
  click(edit world, :orange, 10, 30)
  expect world.fleet.trucks.size == 61 and world.take_notices().is_empty()
}

test "a truck that's hemmed in by a wall says that it couldn't tip its whole load" {
  var world = World()
  drag(edit world, :wall, vec2(48, 34), vec2(92, 34))
  for _ in 0..4 { click(edit world, :pink, 70, 36) }
  wait_for_trucks(edit world)
  expect world.snapshot.quarry.pink > world.snapshot.quarry.violet - 4 * coast.load
  expect world.take_notices() == [no_room]
}

// The quarry has a part load of pink left, and this many whole ones. The first load here is on high
// ground, where there's only room for some of it.
fn nearly_out_of_pink(whole_loads: Int) -> World {
  var world = World()
  _ = tip_at_once(edit world, :pink, vec2(10, 53))
  for k in 0..59 - whole_loads { _ = tip_at_once(edit world, :pink, vec2(F32(k) * 3 + 5, 5)) }
  expect 0 < world.snapshot.quarry.pink - whole_loads * coast.load < coast.load
  world
}

test "a truck that tips the quarry's last part load says that there's no more" {
  var world = nearly_out_of_pink(0)
  click(edit world, :pink, 100, 30)
  wait_for_trucks(edit world)
  expect world.snapshot.quarry.pink == 0 and world.take_notices() == [no_more]
}

// Behind the wall there's room for three loads and a bit. The trucks all arrive in one frame.
test "only a truck that takes sand back speaks of no room, however little the quarry has" {
  set_time_limit(5m)
  (whole_loads, is_hemmed) = (each(0..6), each(false, true))
  var world = nearly_out_of_pink(whole_loads), due = List<Text>()
  if is_hemmed { drag(edit world, :wall, vec2(48, 34), vec2(92, 34)) }
  var left = world.snapshot.quarry.pink
  for _ in 0..=whole_loads { click(edit world, :pink, 70, 36) }
  wait_for_trucks(edit world)

  // Each truck in turn brings a load, or all that's left, and the room runs out where the quarry
  // ended up.
  for _ in 0..=whole_loads {
    brought = min(left, coast.load)
    tipped = min(brought, left - world.snapshot.quarry.pink)
    if tipped < brought { due.push(no_room) } else if brought < coast.load { due.push(no_more) }
    left -= tipped
  }

  expect world.take_notices() == due and due.has(no_room) == (left > 0)
}
