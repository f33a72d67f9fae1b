fn Weather.pass_days(edit self, days: Int) {
  for _ in 0..days { @pass_day() }
}

test "the swell stays near the slant that was chosen" (slant: Slant, day: u32) {
  expect (Weather { slant, day }.swell().slant - slant).abs() <= 8
}

test "a storm that's called up builds, blows over, and comes again by itself" {
  var weather = Weather()
  expect weather.swell().energy <= 600
  weather.start_storm()
  weather.pass_days(100)
  expect weather.swell().energy == storm_energy

  weather.start_storm()  // A second call doesn't make it last longer.
  weather.pass_days(140)
  expect not weather.is_stormy() and weather.swell().energy <= 600
  weather.pass_days(1700)
  expect weather.swell().energy == storm_energy
}

test "left to itself, a stormy season comes in the fourth year and every fifth after it" {
  var weather = Weather(), years = List<Int>()
  while weather.day < 20 * 365 {
    was_stormy = weather.is_stormy()
    weather.pass_day()
    if weather.is_stormy() and not was_stormy { years.push(weather.day / 365 + 1) }
  }

  expect years == [4, 9, 14, 19]
}
