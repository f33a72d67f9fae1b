import ./rules/grid { Cell }
import ./rules/lots { Lot, target_at }
import ./world { World, click, drag }

// ## What a gesture would build

fn propose(tool: Tool, from: Vec2, to: Vec2) -> (Vec2, Vec2)? {
  Gesture { tool, from, to }.proposal(engine.start().snapshot()).map(work => (work.from, work.to))
}

test "a click anywhere in a column builds a wall across its shoreline" {
  place = vec2(70, F32(each(-20, 30, 100)))
  expect propose(:wall, place, place) == (vec2(70, 44), vec2(70, 23))
}

test "a click builds a barrier there at sea, or offshore if it's on land" {
  expect propose(:barrier, vec2(70, 15), vec2(70, 15)) == (vec2(63, 15), vec2(77, 15))
  expect propose(:barrier, vec2(70, 60), vec2(70, 60)) == (vec2(63, 27), vec2(77, 27))
}

test "a drag is kept on the map, and to the longest that can be built" {
  expect propose(:wall, vec2(-9, 20), vec2(90, 20)) == (vec2(0, 20), vec2(45, 20))
  expect propose(:remove, vec2(5, 20), vec2(30, 20)) is none
}

test "a click in the bay behind the spit builds there, and not on the spit" {
  expect propose(:barrier, vec2(138, 52), vec2(138, 52)) == (vec2(131, 52), vec2(145, 52))
  expect propose(:wall, vec2(138, 64), vec2(138, 64)) == (vec2(138, 72), vec2(138, 51))
}

test "a click on any shore or in any clear water builds there, whatever lies farther out" (
  island: Cell,
) {
  set_time_limit(10m)
  var started = engine.start()
  _ = started.tip_load(target_at(grid.center_of(island)), Lot { color: :pink })
  snapshot = started.snapshot()
  for cell in grid.cell_at(0, 3)..grid.cell_count {
    place = grid.center_of(cell)
    is_shore = snapshot.is_dry(place) and not snapshot.is_dry(place - vec2(0, 1))
    is_clear = [0, 1, 2, 3].all(south => not snapshot.is_dry(place + vec2(0, F32(south))))
    if not is_shore and not is_clear { continue }
    gesture = Gesture { tool: if is_shore { :wall } else { :barrier }, from: place, to: place }
    expect gesture.proposal(snapshot) is some(work) and work.stands_in(cell)
  }
}

// ## Gestures that are refused

test "an order that can't be carried out builds nothing, and says why" {
  var world = World()
  drag(edit world, :barrier, vec2(20, 50), vec2(40, 50))
  click(edit world, :remove, 90, 20)
  expect world.snapshot.works.is_empty()
  expect world.take_notices()
    == ["A barrier has to stand in the water.", "There's no wall or barrier there."]
  expect world.take_notices().is_empty()
}

test "one click removes a wall that a double click built" {
  var world = World()
  click(edit world, :wall, 70.2, 30)
  world.step(0.2, :steady)
  click(edit world, :wall, 70.4, 30)
  click(edit world, :remove, 70, 30)
  expect world.snapshot.works.is_empty()
}

test "a gesture that's repeated builds nothing more" (is_wall: Bool, from: Cell, to: Cell?) {
  set_time_limit(10m)
  (tool, other): (Tool, Tool) = if is_wall { (:wall, :barrier) } else { (:barrier, :wall) }

  (start, end) = (grid.center_of(from), grid.center_of(to else from))
  var world = World(), once = World()
  for used in [tool, other] { drag(edit once, used, start, end) }
  for used in [tool, tool, other, tool] { drag(edit world, used, start, end) }
  expect world.snapshot.works == once.snapshot.works
  expect world.snapshot.works.count(work => work.kind == :wall) == 1
}

test "a wall can be lengthened, doubled or crossed, but says so if it's only built again" {
  var world = World()
  drag(edit world, :wall, vec2(70, 44), vec2(70, 23))
  drag(edit world, :wall, vec2(70, 44), vec2(70, 21))
  drag(edit world, :wall, vec2(72, 44), vec2(72, 23))
  drag(edit world, :wall, vec2(70, 30), vec2(60, 30))
  expect world.snapshot.works.size == 4 and world.take_notices().is_empty()
  drag(edit world, :wall, vec2(70, 25), vec2(70, 35))
  expect world.snapshot.works.size == 4
    and world.take_notices() == ["There's already a wall there."]
}
