import ./rules/lots { Lot, Target }

fn propose(tool: Tool, from: Vec2, to: Vec2) -> (Vec2, Vec2)? {
  Gesture { tool, from, to }.proposal(engine.start().snapshot()).map(work => (work.from, work.to))
}

test "a click anywhere in a column builds a wall across its shoreline" {
  place = vec2(70, F32(each(-20, 30, 100)))
  expect propose(:wall, place, place) == (vec2(70, 44), vec2(70, 23))
}

test "a click builds a barrier there at sea, or offshore if it's on land" {
  expect propose(:barrier, vec2(70, 15), vec2(70, 15)) == (vec2(63, 15), vec2(77, 15))
  expect propose(:barrier, vec2(70, 60), vec2(70, 60)) == (vec2(63, 27), vec2(77, 27))
}

test "a drag is kept on the map, and to the longest that can be built" {
  expect propose(:wall, vec2(-9, 20), vec2(90, 20)) == (vec2(0, 20), vec2(45, 20))
  expect propose(:remove, vec2(5, 20), vec2(30, 20)) is none
}

test "a click in the bay behind the spit builds there, and not on the spit" {
  expect propose(:barrier, vec2(138, 52), vec2(138, 52)) == (vec2(131, 52), vec2(145, 52))
  expect propose(:wall, vec2(138, 64), vec2(138, 64)) == (vec2(138, 72), vec2(138, 51))
}

test "a click on any shore or in any clear water builds there, whatever lies farther out" (
  island: grid.Cell,
) {
  set_time_limit(10m)
  var started = engine.start()
  _ = started.tip_load(Target.at(grid.center_of(island)), Lot { color: :pink })
  coast = started.snapshot()
  for cell in grid.cell_at(0, 3)..grid.cell_count {
    place = grid.center_of(cell)
    is_shore = coast.is_dry(place) and not coast.is_dry(place - vec2(0, 1))
    is_clear = [0, 1, 2, 3].all(south => not coast.is_dry(place + vec2(0, F32(south))))
    if not is_shore and not is_clear { continue }
    click = Gesture { tool: if is_shore { :wall } else { :barrier }, from: place, to: place }
    expect click.proposal(coast) is some(work) and work.stands_in(cell)
  }
}
