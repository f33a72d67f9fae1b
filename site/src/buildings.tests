import ./rules/weather
import ./world { World, crowded_shore, drag, pass_days, play_to }

test "every building starts on dry ground, clear of the streets and in its own town" {
  snapshot = engine.start().snapshot()
  var all = lay_out()
  for edit building in all {
    building.weather(snapshot, 0)
    expect building.fell_at is none and not building.fell_on_ghost
    expect streets.to_street(building.place.x, streets.setback_of(building.place)) > 1.5
    expect towns.town_at(building.place.x) == building.town
  }
}

test "a building falls on the coast whose sea reaches its doorstep, and stays down" {
  (is_wet, is_wet_on_ghost) = (each(false, true), each(false, true))
  dry = engine.start().snapshot()
  var flooded = copy dry
  if is_wet { flooded.heights[grid.cell_at(60, 49)] = 0.54 }
  if is_wet_on_ghost { flooded.ghost_heights[grid.cell_at(60, 49)] = 0.54 }

  var home = Building { town: :middlewick, use: :home, place: vec2(60.5, 50.5), seed: 0 }
  home.weather(flooded, 3)
  home.weather(flooded, 4)
  home.weather(dry, 5)
  expect home.fell_at == (if is_wet { 3 } else { none }) and home.fell_on_ghost == is_wet_on_ghost
}

test "a long wall costs the next town homes that the weather alone would have spared" {
  set_time_limit(10m)
  var world = World()
  drag(edit world, :wall, vec2(42, 58), vec2(42, 14))
  play_to(edit world, 13 * weather.days_a_year)
  reports = world.report().towns
  expect reports[0].homes_lost == 0 and reports[1].homes_lost > 0
  expect reports.all(town => town.homes_lost_anyway == 0)
  expect reports[1].history.first() == 0 and (reports[1].history.last() else 0) < -50
}

test "a swell from the far east costs the ghost's Netherby homes, though a wall saves the real ones" {
  set_time_limit(10m)
  var world = World()
  world.obey(:turn_swell(-50))
  drag(edit world, :wall, vec2(84, 58), vec2(84, 14))
  play_to(edit world, 20 * weather.days_a_year)
  reports = world.report().towns
  expect reports.map(town => town.homes_lost_anyway) == [0, 0, 9, 0]
  expect reports[1].homes_lost > 0 and reports[2].homes_lost == 0
}

// Behind the spit, the sea reaches one doorstep on just the 109th and 110th days.
test "a home falls to a flood that's over before the next frame" {
  var daily = crowded_shore(-40), hurried = crowded_shore(-40)
  for _ in 0..117 { pass_days(edit daily, 1) }
  for _ in 0..13 { pass_days(edit hurried, 9) }
  expect hurried.report().towns[0].homes_lost == daily.report().towns[0].homes_lost
}
