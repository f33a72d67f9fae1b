import shading { vec2 }
import ./engine { Snapshot }
import ./stories { Story }
import ./world { World, cards, click, drag, in_quarry, wait_for_trucks, wait_paused }

fn paused(take world: World) -> World {
  world.step(0, :paused)
  world
}

fn suspects_in(world: World) -> List<Text> {
  world.suspects().map(suspect => suspect.name + if suspect.is_removed { ", removed" } else { "" })
}

test "a story's works and trucks, the dial and a storm can't be undone" {
  story = each(Story.all)
  var world = World.from_story(story), left_alone = World.from_story(story)
  for order in [world.Order.turn_swell(-20), :start_storm] {
    world.obey(order)
    left_alone.obey(order)
  }

  expect not world.can_undo()
  world.obey(:undo)
  wait_for_trucks(edit world)
  wait_for_trucks(edit left_alone)
  expect world.snapshot == left_alone.snapshot and world.weather == left_alone.weather
  expect world.take_notices().is_empty()
}

test "undoing sand leaves a story's trucks of the same color to tip theirs" {
  var world = World.from_story(:shared_sand), left_alone = World.from_story(:shared_sand)
  click(edit world, :pink, 90, 36)
  for _ in 0..each(1, 25) { wait_paused(edit world) }
  world.obey(:undo)
  wait_for_trucks(edit world)
  wait_for_trucks(edit left_alone)
  expect world.snapshot == left_alone.snapshot and world.suspects() == left_alone.suspects()
}

test "a truck that's undone before it arrives turns back, and its sand is no suspect" {
  var world = paused(World())
  before = copy world.snapshot
  click(edit world, :pink, 60, 34)
  world.step(0.5, :paused)
  world.obey(:undo)
  expect world.trucks.size == 1
  expect world.take_notices() == ["Undone: the pink sand is sent back."]
  world.step(0.6, :paused)
  expect world.trucks.is_empty() and world.snapshot == before

  world.step(1, :steady)
  expect in_quarry(world) == 1_080_000
    and cards(world) == [0, 0, 0, 0]
    and world.suspects().is_empty()
}

test "two loads on one spot are undone one at a time" {
  var world = paused(World()), earlier = List<Snapshot>()
  for _ in 0..2 {
    earlier.push(world.snapshot)
    click(edit world, :pink, 60, 34)
    wait_for_trucks(edit world)
  }

  expect in_quarry(world) == 1_068_000 and cards(world) == [0, 6, 0, 0]
  world.obey(:undo)
  expect in_quarry(world) == 1_074_000
    and cards(world) == [0, 3, 0, 0]
    and world.snapshot == earlier[1]
  world.obey(:undo)
  expect in_quarry(world) == 1_080_000
    and cards(world) == [0, 0, 0, 0]
    and world.snapshot == earlier[0]
  expect world.snapshot.pink.all(share => share == 0) and world.suspects().is_empty()
}

test "one undo takes back a whole drag of sand, whether all its trucks have tipped or only some" {
  var world = paused(World())
  before = copy world.snapshot
  drag(edit world, :violet, vec2(104, 38), vec2(124, 38))
  expect world.trucks.size == 6
  wait_for_trucks(edit world)
  expect in_quarry(world) == 1_044_000 and cards(world) == [0, 0, 17, 0]
  world.obey(:undo)
  expect in_quarry(world) == 1_080_000 and cards(world) == [0, 0, 0, 0] and not world.can_undo()

  drag(edit world, :violet, vec2(104, 38), vec2(124, 38))
  while world.trucks.all(truck => truck.is_due()) { world.step(0.02, :paused) }
  expect world.trucks.any(truck => truck.is_due())
  world.obey(:undo)
  wait_for_trucks(edit world)
  expect world.snapshot == before and world.snapshot.heights == world.snapshot.ghost_heights
  expect world.suspects().is_empty()
}

test "a click that was refused or that found nothing doesn't count" {
  set_time_limit(2m)
  var world = World.opening()
  for _ in 0..2 { click(edit world, :barrier, 100, 21) }
  click(edit world, :remove, 160, 10)
  drag(edit world, :barrier, vec2(20, 50), vec2(40, 50))
  expect world.snapshot.works.size == 2 and world.take_notices().size == 3
  world.obey(:undo)
  expect world.snapshot.works.map(work => work.kind) == [:wall] and not world.can_undo()
  expect suspects_in(world) == ["Upton's wall"]
}

test "a drag counts if the quarry had any sand for it, and its undoing frees that sand at once" {
  var world = World()
  click(edit world, :violet, 10, 30)
  for _ in 0..5 { drag(edit world, :violet, vec2(10, 30), vec2(120, 30)) }
  click(edit world, :violet, 10, 30)
  expect world.take_notices() == List.filled(2, "The quarry has no more violet sand.")

  world.obey(:undo)
  expect world.trucks.count(truck => truck.is_due()) == 49
  drag(edit world, :violet, vec2(10, 30), vec2(120, 30))
  expect world.trucks.count(truck => truck.is_due()) == 60
}

test "undos go back one step at a time, each with its notice, and there's no redo" {
  var world = World()
  click(edit world, :wall, 42, 30)
  click(edit world, :barrier, 100, 21)
  click(edit world, :remove, 42, 30)
  for (kinds, notices) in [
    ("wall barrier", "Undone: the wall is put back."),
    ("wall", "Undone: the barrier is taken away."),
    ("", "Undone: the wall is taken away."),
    ("", ""),
  ] {
    world.obey(:undo)
    expect world.snapshot.works.map(work => work.kind.name).join(" ") == kinds
    expect world.take_notices().join(" ") == notices
  }
}

test "a stray drag that's undone while the days go by gives all its sand back" {
  var world = World(), left_alone = World()
  drag(edit world, :violet, vec2(104, 38), vec2(124, 38))
  for _ in 0..40 {
    world.step(0.1, :steady)
    left_alone.step(0.1, :steady)
  }

  expect in_quarry(world) == 1_044_000
  world.obey(:undo)

  // Netherby keeps the meter of natural sand that gathered against the violet in those days.
  expect in_quarry(world) == 1_080_000 and cards(world) == [0, 0, 1, 0]
  expect world.snapshot.violet.all(share => share == 0) and suspects_in(world) == ["Violet sand"]
  expect world.weather == left_alone.weather
  expect world.snapshot.ghost_heights == left_alone.snapshot.ghost_heights
}
