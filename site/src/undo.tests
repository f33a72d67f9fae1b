// The order in which sand is dug up is tested in rules/digging.tests.
import shading { Vec2, vec2 }
import ./engine { Snapshot }
import ./inquiry { ask, lines_of }
import ./rules/coast
import ./rules/suspects { label_of }
import ./stories { Story }
import ./tools { Tool }
import ./world {
  World, cards, click, drag, in_quarry, pass_days, pink_tipped, play_to, steps_in, wait_for_trucks,
  wait_paused,
}

const too_long = "The pink sand has been on the coast too long to take back."

fn paused(take world: World) -> World {
  world.step(0, :paused)
  world
}

fn suspects_in(world: World) -> List<Text> { world.suspects().map(label_of) }

// ## What counts as a step

test "a story's works and trucks, the dial and a storm can't be undone" {
  story = each(Story.all)
  var world = World.from_story(story), left_alone = World.from_story(story)
  for order in [world.Order.turn_swell(-20), :start_storm] {
    world.obey(order)
    left_alone.obey(order)
  }

  expect not world.can_undo()
  world.obey(:undo)
  wait_for_trucks(edit world)
  wait_for_trucks(edit left_alone)
  expect world.snapshot == left_alone.snapshot and world.weather == left_alone.weather
  expect world.take_notices().is_empty()
}

test "a click that was refused or that found nothing doesn't count" {
  set_time_limit(2m)
  var world = World.opening()
  for _ in 0..2 { click(edit world, :barrier, 100, 21) }
  click(edit world, :remove, 160, 10)
  drag(edit world, :barrier, vec2(20, 50), vec2(40, 50))
  expect world.snapshot.works.size == 2 and world.take_notices().size == 3
  world.obey(:undo)
  expect world.snapshot.works.map(work => work.kind) == [:wall] and not world.can_undo()
  expect suspects_in(world) == ["Upton's wall"]
}

test "a drag counts if the quarry had any sand for it, and its undoing frees that sand at once" {
  var world = World()
  click(edit world, :violet, 10, 30)
  for _ in 0..5 { drag(edit world, :violet, vec2(10, 30), vec2(120, 30)) }
  click(edit world, :violet, 10, 30)
  expect world.take_notices() == List.filled(2, "The quarry has no more violet sand.")

  world.obey(:undo)
  expect world.fleet.trucks.count(truck => truck.is_due()) == 49
  drag(edit world, :violet, vec2(10, 30), vec2(120, 30))
  expect world.fleet.trucks.count(truck => truck.is_due()) == 60
}

test "undos go back one step at a time, each with its notice, and there's no redo" {
  var world = World()
  click(edit world, :wall, 42, 30)
  click(edit world, :barrier, 100, 21)
  click(edit world, :remove, 42, 30)
  for (kinds, notices) in [
    ("wall barrier", "Undone: the wall is put back."),
    ("wall", "Undone: the barrier is taken away."),
    ("", "Undone: the wall is taken away."),
    ("", ""),
  ] {
    world.obey(:undo)
    expect world.snapshot.works.map(work => work.kind.name).join(" ") == kinds
    expect world.take_notices().join(" ") == notices
  }
}

// ## Works

test "Upton's wall that's removed and put back is the same suspect, and has the same future" {
  set_time_limit(20m)
  var world = World.opening(), left_alone = World.opening()
  click(edit world, :remove, 42, 30)
  world.obey(:undo)
  expect world.snapshot == left_alone.snapshot and not world.can_undo()
  expect lines_of(ask(world)) == lines_of(ask(left_alone))
  expect lines_of(ask(world))[0] == "Upton's wall: +5, −3, 0, 0"

  play_to(edit world, 3650)
  play_to(edit left_alone, 3650)
  expect cards(world) == [58, -46, -16, -1]
  expect world.snapshot == left_alone.snapshot
}

test "a wall that's undone after 360 days is a removed suspect, and what it did stays done" {
  set_time_limit(2m)
  var world = World()
  drag(edit world, :wall, vec2(42, 51), vec2(42, 18))
  play_to(edit world, 360)
  figures = world.report()
  world.obey(:undo)
  expect world.snapshot.works.is_empty() and world.report() == figures and figures.day == 360
  expect lines_of(ask(world))
    == ["Upton's wall, removed: +5, −3, 0, 0", "Together: 0, 0, 0, 0", "In all: +5, −3, 0, 0"]
}

// ## Sand

test "undoing sand leaves a story's trucks of the same color to tip theirs" {
  var world = World.from_story(:shared_sand), left_alone = World.from_story(:shared_sand)
  click(edit world, :pink, 90, 36)
  for _ in 0..each(1, 25) { wait_paused(edit world) }
  world.obey(:undo)
  wait_for_trucks(edit world)
  wait_for_trucks(edit left_alone)
  expect world.snapshot == left_alone.snapshot and world.suspects() == left_alone.suspects()
}

test "a truck that's undone before it arrives turns back, and its sand is no suspect" {
  var world = paused(World())
  before = copy world.snapshot
  click(edit world, :pink, 60, 34)
  world.step(0.5, :paused)
  world.obey(:undo)
  expect world.fleet.trucks.size == 1
  expect world.take_notices() == ["Undone: the pink sand is sent back."]
  world.step(0.6, :paused)
  expect world.fleet.trucks.is_empty() and world.snapshot == before

  world.step(1, :steady)
  expect in_quarry(world) == 1_080_000
    and cards(world) == [0, 0, 0, 0]
    and world.suspects().is_empty()
}

test "two loads on one spot are undone one at a time" {
  var world = paused(World()), earlier = List<Snapshot>()
  for _ in 0..2 {
    earlier.push(world.snapshot)
    click(edit world, :pink, 60, 34)
    wait_for_trucks(edit world)
  }

  expect in_quarry(world) == 1_068_000 and cards(world) == [0, 6, 0, 0]
  world.obey(:undo)
  expect in_quarry(world) == 1_074_000
    and cards(world) == [0, 3, 0, 0]
    and world.snapshot == earlier[1]
  world.obey(:undo)
  expect in_quarry(world) == 1_080_000
    and cards(world) == [0, 0, 0, 0]
    and world.snapshot == earlier[0]
  expect world.snapshot.pink.all(share => share == 0) and world.suspects().is_empty()
}

test "one undo takes back a whole drag of sand, whether all its trucks have tipped or only some" {
  var world = paused(World())
  before = copy world.snapshot
  drag(edit world, :violet, vec2(104, 38), vec2(124, 38))
  expect world.fleet.trucks.size == 6
  wait_for_trucks(edit world)
  expect in_quarry(world) == 1_044_000 and cards(world) == [0, 0, 17, 0]
  world.obey(:undo)
  expect in_quarry(world) == 1_080_000 and cards(world) == [0, 0, 0, 0] and not world.can_undo()

  drag(edit world, :violet, vec2(104, 38), vec2(124, 38))
  while world.fleet.trucks.all(truck => truck.is_due()) { world.step(0.02, :paused) }
  expect world.fleet.trucks.any(truck => truck.is_due())
  world.obey(:undo)
  wait_for_trucks(edit world)
  expect world.snapshot == before and world.snapshot.heights == world.snapshot.ghost_heights
  expect world.suspects().is_empty()
}

test "a stray drag that's undone while the days go by gives all its sand back" {
  var world = World(), left_alone = World()
  drag(edit world, :violet, vec2(104, 38), vec2(124, 38))
  for _ in 0..40 {
    world.step(0.1, :steady)
    left_alone.step(0.1, :steady)
  }

  expect in_quarry(world) == 1_044_000
  world.obey(:undo)

  // Netherby keeps the meter of natural sand that gathered against the violet in those days.
  expect in_quarry(world) == 1_080_000 and cards(world) == [0, 0, 1, 0]
  expect world.snapshot.violet.all(share => share == 0) and suspects_in(world) == ["Violet sand"]
  expect world.weather == left_alone.weather
  expect world.snapshot.ghost_heights == left_alone.snapshot.ghost_heights
}

test "undoing sand can fell a home, and undoing an old wall changes no card" {
  set_time_limit(10m)
  var world = World()
  click(edit world, :wall, 42, 30)
  play_to(edit world, 3000)
  drag(edit world, :pink, vec2(48, 42), vec2(60, 42))
  wait_for_trucks(edit world)
  play_to(edit world, 3180)
  expect cards(world) == [52, -35, -9, 0] and world.report().towns.all(card => card.toll() is none)

  world.obey(:undo)
  figures = world.report()
  expect cards(world) == [52, -47, -9, 0]
  expect figures.towns.map(card => card.toll()) == [none, "1 home lost (ghost: 0)", none, none]

  world.obey(:undo)
  expect world.snapshot.works.is_empty() and world.report() == figures
}

// ## Slips that are undone in a pause

// A click or a drag near Middlewick, in fifteenths of a cell, and the tenths of a second that
// follow it.
data Slip { tool: Tool, from: (u8, u8), to: (u8, u8)?, tenths: Tenths }

type Tenths = Int where 0 <= it <= 20

fn place_of(spot: (u8, u8)) -> Vec2 { vec2(55 + F32(spot.0) / 15, 25 + F32(spot.1) / 15) }

// The slips are all made in one pause, on a coast with works and drifted sand, and then undone.
fn expect_slips_to_leave_no_trace(slips: [Slip]) {
  var world = World.from_story(:barriers)
  drag(edit world, :wall, vec2(63, 44), vec2(63, 23))
  drag(edit world, :pink, vec2(58, 35), vec2(62, 35))
  wait_for_trucks(edit world)
  pass_days(edit world, 3)
  wait_paused(edit world)
  (snapshot, suspects, steps) = (copy world.snapshot, world.suspects(), steps_in(world))
  (figures, buildings) = (world.report(), copy world.buildings)
  for slip in slips {
    drag(edit world, slip.tool, place_of(slip.from), place_of(slip.to else slip.from))
    world.step(F32(slip.tenths) / 10, :paused)
  }

  while steps_in(world) != steps {
    world.obey(:undo)
    wait_paused(edit world)
  }

  wait_for_trucks(edit world)
  expect world.snapshot == snapshot and world.suspects() == suspects
  expect world.report() == figures and world.buildings == buildings
}

test "whatever is done and undone in a pause leaves the coast and the suspects as they were" (
  slips: [Slip; 4],
) {
  set_time_limit(10m)
  expect_slips_to_leave_no_trace(slips)
}

test "sand that's tipped where a wall was removed is taken back once that wall is back" {
  expect_slips_to_leave_no_trace([
    Slip { tool: :pink, from: (135, 150), to: none, tenths: 0 },
    Slip { tool: :remove, from: (120, 225), to: none, tenths: 20 },
  ])
}

// ## The limit on undoing sand

// One drag is west of Upton's wall, and the later one is east of it.
fn tip_on_both_sides(edit world: World, eastern: Tool) {
  drag(edit world, :pink, vec2(20, 34), vec2(40.2, 34))
  wait_for_trucks(edit world)
  drag(edit world, eastern, vec2(45, 36), vec2(65.2, 36))
  wait_for_trucks(edit world)
}

test "undoing a drag after 180 days leaves the beach that another made across the wall" {
  set_time_limit(2m)
  var world = World.opening()
  tip_on_both_sides(edit world, each(Tool.violet, Tool.pink))
  pass_days(edit world, 180)
  expect cards(world) == [25, 11, 0, 0]
  quarry = world.snapshot.tally.quarry
  world.obey(:undo)
  expect world.snapshot.tally.quarry == quarry + 6 * coast.load and cards(world) == [25, -6, 0, 0]
}

test "after 181 days each press passes over a drag of sand, and a work can still be undone" {
  set_time_limit(2m)
  var world = World.opening()
  click(edit world, :barrier, 150, 20)
  tip_on_both_sides(edit world, :pink)
  pass_days(edit world, 181)
  (snapshot, figures, dossier) = (copy world.snapshot, world.report(), world.dossier())
  for _ in 0..2 {
    world.obey(:undo)
    expect world.take_notices() == [too_long]
    expect world.snapshot == snapshot and world.report() == figures and world.dossier() == dossier
  }

  world.obey(:undo)
  expect world.snapshot.works.map(work => work.kind) == [:wall] and not world.can_undo()
  expect world.suspects().last() is some(pink)
    and pink.name == "Pink sand"
    and pink.marks.size == 12
}

// The drag runs along the spit, so that each truck has farther to go than the last.
test "a drag's 180 days run from its last truck's tipping, however long ago its first tipped" {
  set_time_limit(5m)
  (gap, age) = each((1, 180), (1, 181), (200, 0), (200, 180), (200, 181), (0, 720))
  var world = World()
  drag(edit world, :pink, vec2(124, 40), vec2(138, 40))
  while pink_tipped(world) == 0 { wait_paused(edit world) }
  expect world.fleet.trucks.any(truck => truck.is_due())
  pass_days(edit world, gap)
  wait_for_trucks(edit world)
  pass_days(edit world, age)
  before = copy world.snapshot
  world.obey(:undo)
  expect not world.can_undo()
  if age <= 180 {
    expect pink_tipped(world) == 0
    expect world.take_notices() == ["Undone: the pink sand is sent back."]
  } else {
    expect world.snapshot == before and world.take_notices() == [too_long]
  }
}

test "a drag can be undone while its last truck is on the way, however old its first load is" {
  set_time_limit(2m)
  var world = World()
  click(edit world, :pink, 30, 36)
  wait_for_trucks(edit world)
  drag(edit world, :pink, vec2(124, 40), vec2(138, 40))
  while pink_tipped(world) == coast.load { wait_paused(edit world) }
  pass_days(edit world, 181)
  for _ in 0..2 { world.obey(:undo) }
  wait_for_trucks(edit world)
  expect world.take_notices() == ["Undone: the pink sand is sent back.", too_long]
  expect pink_tipped(world) == coast.load
}

test "each click of sand has its own 180 days" {
  set_time_limit(2m)
  var world = World()
  for (x, day) in [(F32(60), 100), (100, 200)] {
    click(edit world, :pink, x, 34)
    wait_for_trucks(edit world)
    play_to(edit world, day)
  }

  expect cards(world) == [0, 3, 3, 0]
  world.obey(:undo)
  expect cards(world) == [0, 3, 0, 0] and in_quarry(world) == 1_074_000

  figures = world.report()
  world.obey(:undo)
  expect world.take_notices() == ["Undone: the pink sand is sent back.", too_long]
  expect world.report() == figures and not world.can_undo()
}
