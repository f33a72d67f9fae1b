import random
import shading { vec2 }
import ./rules/works { Kind, Work }

fn Truck.destination(self) -> Vec2 { @route[@route.size - 1] }

test "a truck keeps to dry land, arrives once, and leaves" {
  // The second is off the spit's tip, and the straight way there is across the bay.
  (toward, edge) =
    each((vec2(70, 30), vec2(70, 36)), (vec2(143, 43), vec2(139, 43)), (vec2(0, 60), vec2(0, 38)))
  coast = engine.start().snapshot()
  var truck = send(Lot { color: :pink }, toward, coast) else panic("there's a shore")
  var arrivals = 0
  for _ in 0..200 {
    if truck.has_left() { break }
    expect coast.is_dry(truck.place())
    if truck.drive(0.05) { arrivals += 1 }
  }

  expect arrivals == 1 and truck.has_left()
  expect (truck.destination() - edge).length() < 2
}

test "a truck that's turned back leaves from where it was, with its load, and never tips" {
  coast = engine.start().snapshot()
  var truck = send(Lot { color: :pink }, vec2(70, 30), coast) else panic("there's a shore")
  expect not truck.drive(each(0.1, 0.5, 1.2))
  before = copy truck
  truck.turn_back()
  expect (truck.place() - before.place()).length() < 0.01
  expect truck.heading().dot(before.heading()) < -0.99
  for _ in 0..30 { expect not truck.drive(0.05) and truck.is_loaded() }
  expect truck.has_left()
}

test "a truck that has tipped goes on just as it was, if it's turned back" {
  coast = engine.start().snapshot()
  var truck = send(Lot { color: :pink }, vec2(70, 30), coast) else panic("there's a shore")
  while not truck.drive(0.05) {}
  before = copy truck
  truck.turn_back()
  expect truck == before and not truck.is_loaded()
}

fn near_middlewick(edit dice: random.Rng) -> Vec2 {
  vec2(50, 24) + vec2(F32(dice.float()), F32(dice.float())) * 24
}

// Whether a walk from one place to the other keeps well clear of a work.
fn keeps_clear(work: Work, from: Vec2, to: Vec2) -> Bool {
  List.filled_by(401, step => from.mix(to, F32(step) / 400)).all(at => work.distance_to(at) > 1.1)
}

// The work has water under all of it, as one does that the beach has grown along.
test "a truck stops by water that can be seen, and no clear shore is nearer" (
  kind: Kind,
  seed: u32,
) {
  set_time_limit(10m)
  var coast = engine.start().snapshot(), dice = random.new(seed)
  work = Work { kind, from: near_middlewick(edit dice), to: near_middlewick(edit dice) }
  aim = near_middlewick(edit dice)
  coast.works = [work]
  for cell in 0..grid.cell_count {
    if work.stands_in(cell) { coast.heights[cell] = 0 }
  }

  stop = send(Lot { color: :pink }, aim, coast)?.destination() else return
  var is_by_water = false
  for cell in 0..grid.cell_count {
    for side in Side.all {
      next = grid.neighbor(cell, side)
      (land, water) = (grid.center_of(cell), grid.center_of(next))
      if coast.is_dry(water) or work.stands_in(next) { continue }
      if land == stop { is_by_water = true }
      if coast.is_dry(land) and (land - aim).length() < (stop - aim).length() {
        expect not keeps_clear(work, aim, land) or not keeps_clear(work, aim, water)
      }
    }
  }

  expect is_by_water
}
