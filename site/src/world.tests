// The helpers of every test that plays a world, and then the tests of world.stet itself.
import shading { vec2 }
import ./rules/coast { Coast }
import ./rules/grid { Cell }
import ./rules/lots { Lot, target_at }
import ./rules/pile { Color, Pile }
import ./rules/towns { Town }
import ./tools { Tool }

// ## Playing as a viewer does

pub fn drag(edit world: World, tool: Tool, from: Vec2, to: Vec2) {
  world.obey(:use_tool(Gesture { tool, from, to }))
}

pub fn click(edit world: World, tool: Tool, x: F32, y: F32) {
  drag(edit world, tool, vec2(x, y), vec2(x, y))
}

pub fn wait_paused(edit world: World) { world.step(0.1, :paused) }

pub fn wait_for_trucks(edit world: World) {
  while not world.fleet.trucks.is_empty() { wait_paused(edit world) }
}

// A frame is less than a day long, so this stops on that very day.
pub fn play_to(edit world: World, day: Int) {
  while world.weather.day < day { world.step(1 / F32(64), :steady) }
}

pub fn story_on(story: Story, day: Int) -> World {
  var world = World.from_story(story)
  play_to(edit world, day)
  world
}

pub type Deed = use(Tool, Cell, Cell) | undo | turn(Slant) | storm | watch(Pace) | start_over(Story)

// A paused world is watched for long enough that its trucks arrive.
pub fn do_deed(edit world: World, deed: Deed) {
  match deed {
    :use(tool, from, to) => drag(edit world, tool, grid.center_of(from), grid.center_of(to))
    :undo => world.obey(:undo)
    :turn(slant) => world.obey(:turn_swell(slant))
    :storm => world.obey(:start_storm)
    :watch(pace) => world.step(if pace == :paused { 4 } else { 0.1 }, pace)
    :start_over(story) => world = World.from_story(story)
  }
}

// ## Reading a world

pub fn cards(world: World) -> List<Int> { world.report().towns.map(card => card.gain) }

// In cubic meters, as the page has it.
pub fn in_quarry(world: World) -> Int { world.report().tally.quarry / pile.grains_per_cubic_meter }

// No test that asks this tips any orange.
pub fn pink_tipped(world: World) -> Int {
  world.snapshot.quarry.orange - world.snapshot.quarry.pink
}

pub fn steps_in(world: World) -> List<Step> { world.steps }

// ## What no viewer can do

// They all pass in one frame, in which no truck moves.
pub fn pass_days(edit world: World, days: Int) { world.pass_days(days) }

// Tips a load on that very place, with no truck, and returns how much left the quarry. It's undone
// as a click would be.
pub fn tip_at_once(edit world: World, color: Color, place: Vec2) -> Int {
  lot = Lot { color, number: -1 - world.snapshot_count }  // No truck's lot has a negative number.
  before = world.snapshot.quarry.count(color)
  _ = world.engine.tip_load(target_at(place), lot)
  world.steps.push(:sent(lot))
  world.take_snapshot()
  before - world.snapshot.quarry.count(color)
}

// A home in each cell of a block, from its northwest corner.
pub fn homes_in_block(
  town: Town,
  west: Int,
  north: Int,
  columns: Int,
  rows: Int,
) -> List<Building> {
  List.filled_by(columns * rows, k => Building {
    town,
    use: :home,
    place: grid.center_of(grid.cell_at(west + k % columns, north + k / columns)),
    seed: 0,
  })
}

// These take the place of all the towns' buildings.
pub fn settle(edit world: World, homes: [Building]) { world.buildings = homes }

// Three walls in a storm, and a home in every cell near the first day's shoreline.
pub fn crowded_shore(slant: Slant) -> World {
  var world = World.from_story(:wall_war)
  settle(edit world, homes_in_block(:upton, 0, 34, grid.columns, 20))
  world.obey(:turn_swell(slant))
  world.obey(:start_storm)
  world
}

// ## Beginnings

test "every story can be carried out in full" {
  for story in Story.all {
    var world = World.from_story(story)
    expect world.take_notices().is_empty()
    expect world.snapshot.works.size == [0, 1, 3, 3, 0][Int(story)]
    expect world.fleet.trucks.is_empty() == (story != :shared_sand)
  }
}

// ## Time

test "days pass at the same rate, whatever the frame rate" {
  frames = each(8, 64)
  var world = World()
  for _ in 0..frames { world.step(1 / F32(frames), :steady) }
  expect world.weather.day == 30
  expect (world.snapshot.energy[0] * 1000 - F32(world.weather.swell().energy)).abs() < 3
}

test "days leave the same world, however they're shared out among frames" {
  set_time_limit(10m)
  (slant, days_a_frame) = (each(-40, 32), each(2..10))
  var daily = crowded_shore(slant), hurried = crowded_shore(slant)
  while hurried.weather.day <= report.days_between_notes { pass_days(edit hurried, days_a_frame) }
  while daily.weather.day < hurried.weather.day { pass_days(edit daily, 1) }
  expect hurried.report() == daily.report() and hurried.buildings == daily.buildings
}

// ## The ghost's weather

// Does the deeds in a world. Beside it, a lone coast and its weather hear only of the dial, the
// storms and the days.
fn expect_ghost_to_be_left_alone(deeds: [Deed]) {
  var world = World(), alone = Coast(), sky = Weather()
  for deed in deeds {
    do_deed(edit world, deed)
    match deed {
      :use(_, _, _) | :undo => {}
      :turn(slant) => sky.slant = slant
      :storm => sky.start_storm()
      :watch(pace) => {
        for _ in 0..[0, 3, 9][Int(pace)] {
          sky.pass_day()
          alone.pass_day(sky.swell())
        }
      }
      :start_over(_) => (alone, sky) = (Coast(), Weather())
    }

    expect world.weather == sky
    expect world.snapshot.ghost_heights == alone.sand.cells.map(pile => pile.height())
  }
}

test "whatever the viewer does, the ghost is the coast that the weather makes alone" (
  deeds: [Deed; 8],
) {
  set_time_limit(10m)
  expect_ghost_to_be_left_alone(deeds)
}

test "each story's ghost is left alone through trucks, a storm, the dial and starting over" {
  (shore, sea) = (grid.cell_at(70, 40), grid.cell_at(70, 25))
  expect_ghost_to_be_left_alone([
    :turn(10), :storm, :watch(:fast), :use(:orange, shore, shore),
    :start_over(each(Story.all)), :watch(:fast), :use(:pink, shore, shore), :storm, :watch(:fast),
    :watch(:paused), :use(:wall, shore, sea), :turn(-50), :watch(:steady), :use(:remove, sea, sea),
    :watch(:fast), :undo, :watch(:steady), :undo, :undo, :watch(:fast),
  ])
}

// ## Pauses

// The waves that are shown at a place, as a percentage of those in the open sea.
fn World.waves_at(self, x: F32, y: F32) -> Int {
  (@snapshot.energy[grid.cell_under(vec2(x, y))] / @snapshot.energy[0] * 100).to_int_clamped()
}

test "a barrier that's built in a pause calms the water until it's removed, and no figure changes" {
  set_time_limit(2m)
  var world = World.opening()
  figures = world.report()
  wait_paused(edit world)
  before = copy world.snapshot
  expect world.waves_at(105, 34) > 90

  drag(edit world, :barrier, vec2(81, 23), vec2(121, 23))
  wait_paused(edit world)
  expect world.waves_at(105, 34) < 35 and world.report() == figures

  click(edit world, :remove, 101, 23)
  wait_paused(edit world)
  expect world.snapshot == before and world.report() == figures
}

test "turning the swell in a pause takes the calm to the other side of Upton's wall" {
  set_time_limit(2m)
  var world = World.opening()
  wait_paused(edit world)
  expect world.waves_at(45, 27) < 35 and world.waves_at(39, 27) == 100

  world.obey(:turn_swell(-50))
  wait_paused(edit world)
  expect world.waves_at(39, 27) < 35 and world.waves_at(45, 27) == 100
}

test "a story that's chosen in a pause has its shadows on the first day" {
  var world = World.from_story(:barriers)
  wait_paused(edit world)
  expect world.waves_at(65.5, 30) < 35 and world.weather.day == 0
}

// The waves that the swell makes on the sand and the works that are in the picture.
fn World.waves_due(self) -> List<F32> {
  cells = @snapshot.heights.map(height => Pile {
    natural: (height * pile.full).round().to_int_clamped(0, 9 * pile.full),
  })

  due = Waves(@weather.swell(), cells, works.covers_of(@snapshot.works))
  due.energy.map(energy => F32(energy) / sand.storm_energy)
}

// One world pauses after each deed, for no time, so that its trucks keep pace with the other's.
fn expect_pauses_only_to_show_waves(deeds: [Deed]) {
  var paused = World(), unbroken = World()
  for deed in deeds {
    do_deed(edit paused, deed)
    do_deed(edit unbroken, deed)
    paused.step(0, :paused)
    expect paused.snapshot.energy == paused.waves_due()
    (energy, margin_energy) = (unbroken.snapshot.energy, unbroken.snapshot.margin_energy)
    expect Snapshot { ..paused.snapshot, energy, margin_energy } == unbroken.snapshot
    expect paused.report() == unbroken.report() and paused.buildings == unbroken.buildings
  }

  pass_days(edit paused, 1)
  pass_days(edit unbroken, 1)
  expect paused.snapshot == unbroken.snapshot
}

test "whatever the viewer does, a pause shows the present waves and changes nothing else" (
  deeds: [Deed; 6],
) {
  set_time_limit(10m)
  expect_pauses_only_to_show_waves(deeds)
}

test "in each story, a pause shows the present waves through trucks, works, the dial and a storm" {
  set_time_limit(2m)
  (shore, sea) = (grid.cell_at(70, 40), grid.cell_at(70, 25))
  expect_pauses_only_to_show_waves([
    :start_over(each(Story.all)),
    :use(:pink, shore, shore),
    :watch(:paused),
    :storm,
    :watch(:fast),
    :use(:wall, shore, sea),
    :turn(-50),
    :watch(:steady),
    :use(:remove, sea, sea),
    :undo,
    :undo,
    :undo,
  ])
}

test "a plan that's tried and undone in a pause leaves both coasts as they'd have been" {
  set_time_limit(10m)
  var world = World.from_story(:barriers), unbroken = World.from_story(:barriers)
  pass_days(edit world, 1000)
  (west, east) = (grid.cell_at(81, 23), grid.cell_at(121, 23))
  for deed in [Deed.turn(-50), :use(:barrier, west, east), :use(:remove, west, west), :turn(32)] {
    wait_paused(edit world)
    do_deed(edit world, deed)
  }

  wait_paused(edit world)
  expect world.take_notices().is_empty()
  pass_days(edit world, 2650)
  pass_days(edit unbroken, 3650)
  expect world.snapshot == unbroken.snapshot
  expect world.snapshot.tally.beaches == 7_018_145_543
  expect world.report().towns.map(card => (card.gain, card.homes_lost, card.homes_lost_anyway))
    == [(35, 0, 0), (32, 0, 0), (-58, 6, 0), (-5, 0, 0)]
}

test "in a pause, the crests swing right round within a second" {
  var world = World()
  world.obey(:turn_swell(50))
  for _ in 0..60 { wait_paused(edit world) }
  world.obey(:turn_swell(-50))
  for _ in 0..60 { world.step(1 / F32(60), :paused) }
  expect (world.shown_slant - F32(world.weather.swell().slant)).abs() < 1
}
