test "days pass at the same rate, whatever the frame rate" {
  frames = each(8, 64)
  var world = World()
  for _ in 0..frames { world.step(1 / F32(frames)) }
  expect world.weather.day == 20 and world.coasts.real.days == 20
  expect world.coasts.real.waves.swell == world.weather.swell()
}
