import shading { vec2 }

test "a truck keeps to dry land, arrives once, and leaves" {
  // The second is off the spit's tip, and the straight way there is across the bay.
  (toward, edge) =
    each((vec2(70, 30), vec2(70, 36)), (vec2(143, 43), vec2(139, 43)), (vec2(0, 60), vec2(0, 38)))
  coast = engine.start().snapshot()
  var truck = send(Lot { color: :pink }, toward, coast) else panic("there's a shore")
  var arrivals = 0
  for _ in 0..200 {
    if truck.has_left() { break }
    expect coast.is_dry(truck.place())
    if truck.drive(0.05) { arrivals += 1 }
  }

  expect arrivals == 1 and truck.has_left()
  expect (truck.destination() - edge).length() < 2
}

test "a truck that's turned back leaves from where it was, with its load, and never tips" {
  coast = engine.start().snapshot()
  var truck = send(Lot { color: :pink }, vec2(70, 30), coast) else panic("there's a shore")
  expect not truck.drive(each(0.1, 0.5, 1.2))
  before = copy truck
  truck.turn_back()
  expect (truck.place() - before.place()).length() < 0.01
  expect truck.heading().dot(before.heading()) < -0.99
  for _ in 0..30 { expect not truck.drive(0.05) and truck.is_loaded() }
  expect truck.has_left()
}

test "a truck that has tipped goes on just as it was, if it's turned back" {
  coast = engine.start().snapshot()
  var truck = send(Lot { color: :pink }, vec2(70, 30), coast) else panic("there's a shore")
  while not truck.drive(0.05) {}
  before = copy truck
  truck.turn_back()
  expect truck == before and not truck.is_loaded()
}
