import shading { vec2 }

test "a truck keeps to dry land, arrives once, and leaves" {
  // The second is off the spit's tip, and the straight way there is across the bay.
  (toward, edge) =
    each((vec2(70, 30), vec2(70, 36)), (vec2(143, 43), vec2(139, 43)), (vec2(0, 60), vec2(0, 38)))
  coast = engine.start().snapshot()
  var truck = send(:pink, toward, coast) else panic("there's a shore")
  var arrivals = 0
  for _ in 0..200 {
    if truck.has_left() { break }
    expect coast.is_dry(truck.place())
    if truck.drive(0.05) { arrivals += 1 }
  }

  expect arrivals == 1 and truck.has_left()
  expect (truck.destination() - edge).length() < 2
}
