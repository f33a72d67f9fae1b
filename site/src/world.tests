test "days pass at the same rate, whatever the frame rate" {
  frames = each(8, 64)
  var world = World()
  for _ in 0..frames { world.step(1 / F32(frames)) }
  expect world.weather.day == 20
  expect (world.snapshot.energy[0] * 1000 - F32(world.weather.swell().energy)).abs() < 3
}
