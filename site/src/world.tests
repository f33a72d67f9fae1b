import random
import shading { vec2 }
import ./rules/coast { Coast }
import ./rules/grid { Cell }
import ./rules/lots { Target }
import ./rules/pile { Pile }
import ./rules/rerun { Rerun }

test "days pass at the same rate, whatever the frame rate" {
  frames = each(8, 64)
  var world = World()
  for _ in 0..frames { world.step(1 / F32(frames), :steady) }
  expect world.weather.day == 30
  expect (world.snapshot.energy[0] * 1000 - F32(world.weather.swell().energy)).abs() < 3
}

fn World.drag(edit self, tool: tools.Tool, from: Vec2, to: Vec2) {
  @obey(:use_tool(Gesture { tool, from, to }))
}

test "an order that can't be carried out builds nothing, and says why" {
  var world = World()
  world.drag(:barrier, vec2(20, 50), vec2(40, 50))
  world.drag(:remove, vec2(90, 20), vec2(90, 20))
  expect world.snapshot.works.is_empty()
  expect world.take_notices()
    == ["A barrier has to stand in the water.", "There's no wall or barrier there."]
  expect world.take_notices().is_empty()
}

fn World.run_years(edit self, years: Int) {
  while @weather.day < years * weather.days_a_year { @step(0.25, :fast) }
}

test "a long wall costs the next town homes that the weather alone would have spared" {
  set_time_limit(10m)
  var world = World()
  world.drag(:wall, vec2(42, 58), vec2(42, 14))
  world.run_years(13)
  reports = world.report().towns
  expect reports[0].homes_lost == 0 and reports[1].homes_lost > 0
  expect reports.all(town => town.homes_lost_anyway == 0)
  expect reports[1].history.first() == 0 and (reports[1].history.last() else 0) < -50
}

test "a swell from the far east costs the ghost's Netherby homes, though a wall saves the real ones" {
  set_time_limit(10m)
  var world = World()
  world.obey(:turn_swell(-50))
  world.drag(:wall, vec2(84, 58), vec2(84, 14))
  world.run_years(20)
  reports = world.report().towns
  expect reports.map(town => town.homes_lost_anyway) == [0, 0, 9, 0]
  expect reports[1].homes_lost > 0 and reports[2].homes_lost == 0
}

test "trucks tip their loads on arriving, until the quarry is empty" {
  var world = World()
  before = world.snapshot.tally
  for _ in 0..5 { world.drag(:violet, vec2(10, 30), vec2(120, 30)) }
  expect world.trucks.size == 60 and world.take_notices().is_empty()
  world.drag(:violet, vec2(10, 30), vec2(10, 30))
  expect world.take_notices() == ["The quarry has no more violet sand."]
  expect world.snapshot.tally == before

  for _ in 0..100 { world.step(0.1, :paused) }
  expect world.trucks.is_empty() and world.weather.day == 0
  expect world.snapshot.tally.quarry == before.quarry - 60 * coast.load
  expect world.take_notices().is_empty()
}

test "loads that are on their way only use up their own color" {
  var world = World()
  for _ in 0..5 { world.drag(:violet, vec2(10, 30), vec2(120, 30)) }
  world.drag(:orange, vec2(10, 30), vec2(10, 30))
  expect world.trucks.size == 61 and world.take_notices().is_empty()
}

// Each load makes an island of 1,200 square meters. Last Haven has 660 meters of shore, and the
// others have 420.
test "each town's card has its own gain, to the nearest meter" {
  var world = World()
  for x in [50, 90, 98, 106, 114, 150] {
    _ = world.engine.tip_load(Target.at(vec2(F32(x), 10)), Lot { color: :pink })
  }

  world.take_snapshot()
  expect world.report().towns.map(card => card.gain) == [0, 3, 11, 2]
}

test "a town's history lets go of its oldest gains" {
  var world = World()
  world.past_gains = List.filled_by(notes_kept, k => List.filled(4, F32(k + 1)))
  world.pass_days(1)
  history = world.report().towns[0].history
  expect history.size == notes_kept and history.first() == 2 and history.last() == 0
}

test "a truck that's sent to a wall tips all of its load, and none of it under the wall" {
  var world = World()
  world.drag(:wall, vec2(70, 44), vec2(70, 23))
  before = copy world.snapshot
  world.drag(:pink, vec2(70, 35), vec2(70, 35))
  for _ in 0..100 { world.step(0.1, :paused) }
  expect world.snapshot.quarry == Pile { ..before.quarry, pink: before.quarry.pink - coast.load }
  for row in 22..45 {
    for cell in [grid.cell_at(69, row), grid.cell_at(70, row)] {
      expect world.snapshot.heights[cell] == before.heights[cell]
    }
  }

  expect world.snapshot.pink[grid.cell_at(68, 35)] > 0.3
  expect world.snapshot.ghost_heights == before.ghost_heights
}

test "every story can be carried out in full" {
  for story in Story.all {
    var world = World.from_story(story)
    expect world.take_notices().is_empty()
    expect world.snapshot.works.size == [0, 1, 3, 3, 0][Int(story)]
    expect world.trucks.is_empty() == (story != :shared_sand)
  }
}

type Deed =
  | use(tools.Tool, Cell, Cell)
  | undo
  | turn(Slant)
  | storm
  | watch(Pace)
  | start_over(Story)

// Does the deeds in a world. Beside it, a lone coast and its weather hear only of the dial, the
// storms and the days.
fn expect_ghost_to_be_left_alone(deeds: [Deed]) {
  var world = World(), alone = Coast(), sky = Weather()
  for deed in deeds {
    match deed {
      :use(tool, from, to) => world.drag(tool, grid.center_of(from), grid.center_of(to))
      :undo => world.obey(:undo)
      :turn(slant) => {
        world.obey(:turn_swell(slant))
        sky.slant = slant
      }
      :storm => {
        world.obey(:start_storm)
        sky.start_storm()
      }
      :watch(pace) => {
        // A paused world is watched for long enough that its trucks arrive.
        world.step(if pace == :paused { 4 } else { 0.1 }, pace)
        for _ in 0..[0, 3, 9][Int(pace)] {
          sky.pass_day()
          alone.pass_day(sky.swell())
        }
      }
      :start_over(story) => (world, alone, sky) = (World.from_story(story), Coast(), Weather())
    }

    expect world.weather == sky
    expect world.snapshot.ghost_heights == alone.sand.cells.map(pile => pile.height())
  }
}

test "whatever the viewer does, the ghost is the coast that the weather makes alone" (
  deeds: [Deed; 8],
) {
  set_time_limit(10m)
  expect_ghost_to_be_left_alone(deeds)
}

test "each story's ghost is left alone through trucks, a storm, the dial and starting over" {
  (shore, sea) = (grid.cell_at(70, 40), grid.cell_at(70, 25))
  expect_ghost_to_be_left_alone([
    :turn(10), :storm, :watch(:fast), :use(:orange, shore, shore),
    :start_over(each(Story.all)), :watch(:fast), :use(:pink, shore, shore), :storm, :watch(:fast),
    :watch(:paused), :use(:wall, shore, sea), :turn(-50), :watch(:steady), :use(:remove, sea, sea),
    :watch(:fast), :undo, :watch(:steady), :undo, :undo, :watch(:fast),
  ])
}

// Three walls in a storm, and a home in every cell near the first day's shoreline.
fn crowded_shore(slant: Slant) -> World {
  var world = World.from_story(:wall_war)
  world.buildings = List.filled_by(grid.columns * 20, k => Building {
    town: :upton,
    use: :home,
    place: grid.center_of(grid.cell_at(0, 34) + k),
    seed: 0,
  })

  world.obey(:turn_swell(slant))
  world.obey(:start_storm)
  world
}

// Behind the spit, the sea reaches one doorstep on just the 109th and 110th days.
test "a home falls to a flood that's over before the next frame" {
  var daily = crowded_shore(-40), hurried = crowded_shore(-40)
  for _ in 0..117 { daily.pass_days(1) }
  for _ in 0..13 { hurried.pass_days(9) }
  expect hurried.report().towns[0].homes_lost == daily.report().towns[0].homes_lost
}

test "a town's history has the gain of the day that it was noted, even in the middle of a frame" {
  var daily = World.from_story(:first_wall), hurried = World.from_story(:first_wall)
  daily.pass_days(days_between_notes)
  for _ in 0..7 { hurried.pass_days(9) }
  expect hurried.report().towns[0].history == [0, daily.snapshot.gains[0]]
}

test "days leave the same world, however they're shared out among frames" {
  set_time_limit(10m)
  (slant, days_a_frame) = (each(-40, 32), each(2..10))
  var daily = crowded_shore(slant), hurried = crowded_shore(slant)
  while hurried.weather.day <= days_between_notes { hurried.pass_days(days_a_frame) }
  while daily.weather.day < hurried.weather.day { daily.pass_days(1) }
  expect hurried.report() == daily.report() and hurried.buildings == daily.buildings
}

test "trucks that tip beside a wall put no sand on its other side" {
  var world = World()
  world.drag(:wall, vec2(70, 44), vec2(70, 23))
  for _ in 0..4 { world.drag(:pink, vec2(68, 35), vec2(68, 35)) }
  for _ in 0..100 { world.step(0.1, :paused) }
  expect world.snapshot.quarry.pink == world.snapshot.quarry.violet - 4 * coast.load
  for cell, share in world.snapshot.pink { expect share == 0 or cell % grid.columns < 69 }
}

test "a truck that's hemmed in by a wall says that it couldn't tip its whole load" {
  var world = World()
  world.drag(:wall, vec2(48, 34), vec2(92, 34))
  for _ in 0..4 { world.drag(:pink, vec2(70, 36), vec2(70, 36)) }
  for _ in 0..100 { world.step(0.1, :paused) }
  expect world.snapshot.quarry.pink > world.snapshot.quarry.violet - 4 * coast.load
  expect world.take_notices()
    == ["A truck had no room to tip all its sand, so the rest goes back to the quarry."]
}

test "one click removes a wall that a double click built" {
  var world = World()
  world.drag(:wall, vec2(70.2, 30), vec2(70.2, 30))
  world.step(0.2, :steady)
  world.drag(:wall, vec2(70.4, 30), vec2(70.4, 30))
  world.drag(:remove, vec2(70, 30), vec2(70, 30))
  expect world.snapshot.works.is_empty()
}

test "a gesture that's repeated builds nothing more" (is_wall: Bool, from: Cell, to: Cell?) {
  set_time_limit(10m)
  (tool, other): (tools.Tool, tools.Tool) = if is_wall {
    (:wall, :barrier)
  } else {
    (:barrier, :wall)
  }

  (start, end) = (grid.center_of(from), grid.center_of(to else from))
  var world = World(), once = World()
  for used in [tool, other] { once.drag(used, start, end) }
  for used in [tool, tool, other, tool] { world.drag(used, start, end) }
  expect world.snapshot.works == once.snapshot.works
  expect world.snapshot.works.count(work => work.kind == :wall) == 1
}

test "a wall can be lengthened, doubled or crossed, but says so if it's only built again" {
  var world = World()
  world.drag(:wall, vec2(70, 44), vec2(70, 23))
  world.drag(:wall, vec2(70, 44), vec2(70, 21))
  world.drag(:wall, vec2(72, 44), vec2(72, 23))
  world.drag(:wall, vec2(70, 30), vec2(60, 30))
  expect world.snapshot.works.size == 4 and world.take_notices().is_empty()
  world.drag(:wall, vec2(70, 25), vec2(70, 35))
  expect world.snapshot.works.size == 4
    and world.take_notices() == ["There's already a wall there."]
}

// The waves that are shown at a place, as a percentage of those in the open sea.
fn World.waves_at(self, x: F32, y: F32) -> Int {
  (@snapshot.energy[grid.cell_under(vec2(x, y))] / @snapshot.energy[0] * 100).to_int_clamped()
}

fn World.wait_paused(edit self) { @step(0.1, :paused) }

test "a barrier that's built in a pause calms the water until it's removed, and no figure changes" {
  set_time_limit(2m)
  var world = World.opening()
  figures = world.report()
  world.wait_paused()
  before = copy world.snapshot
  expect world.waves_at(105, 34) > 90

  world.drag(:barrier, vec2(81, 23), vec2(121, 23))
  world.wait_paused()
  expect world.waves_at(105, 34) < 35 and world.report() == figures

  world.drag(:remove, vec2(101, 23), vec2(101, 23))
  world.wait_paused()
  expect world.snapshot == before and world.report() == figures
}

test "turning the swell in a pause takes the calm to the other side of Upton's wall" {
  set_time_limit(2m)
  var world = World.opening()
  world.wait_paused()
  expect world.waves_at(45, 27) < 35 and world.waves_at(39, 27) == 100

  world.obey(:turn_swell(-50))
  world.wait_paused()
  expect world.waves_at(39, 27) < 35 and world.waves_at(45, 27) == 100
}

test "a story that's chosen in a pause has its shadows on the first day" {
  var world = World.from_story(:barriers)
  world.wait_paused()
  expect world.waves_at(65.5, 30) < 35 and world.weather.day == 0
}

fn World.do(edit self, deed: Deed) {
  match deed {
    :use(tool, from, to) => @drag(tool, grid.center_of(from), grid.center_of(to))
    :undo => @obey(:undo)
    :turn(slant) => @obey(:turn_swell(slant))
    :storm => @obey(:start_storm)
    :watch(pace) => @step(if pace == :paused { 4 } else { 0.1 }, pace)
    :start_over(story) => self = World.from_story(story)
  }
}

// The waves that the swell makes on the sand and the works that are in the picture.
fn World.waves_due(self) -> List<F32> {
  cells = @snapshot.heights.map(height => Pile {
    natural: (height * pile.full).round().to_int_clamped(0, 9 * pile.full),
  })

  due = Waves(@weather.swell(), cells, works.covers_of(@snapshot.works))
  due.energy.map(energy => F32(energy) / sand.storm_energy)
}

// One world pauses after each deed, for no time, so that its trucks keep pace with the other's.
fn expect_pauses_only_to_show_waves(deeds: [Deed]) {
  var paused = World(), unbroken = World()
  for deed in deeds {
    paused.do(deed)
    unbroken.do(deed)
    paused.step(0, :paused)
    expect paused.snapshot.energy == paused.waves_due()
    (energy, margin_energy) = (unbroken.snapshot.energy, unbroken.snapshot.margin_energy)
    expect Snapshot { ..paused.snapshot, energy, margin_energy } == unbroken.snapshot
    expect paused.report() == unbroken.report() and paused.buildings == unbroken.buildings
  }

  paused.pass_days(1)
  unbroken.pass_days(1)
  expect paused.snapshot == unbroken.snapshot
}

test "whatever the viewer does, a pause shows the present waves and changes nothing else" (
  deeds: [Deed; 6],
) {
  set_time_limit(10m)
  expect_pauses_only_to_show_waves(deeds)
}

test "in each story, a pause shows the present waves through trucks, works, the dial and a storm" {
  set_time_limit(2m)
  (shore, sea) = (grid.cell_at(70, 40), grid.cell_at(70, 25))
  expect_pauses_only_to_show_waves([
    :start_over(each(Story.all)),
    :use(:pink, shore, shore),
    :watch(:paused),
    :storm,
    :watch(:fast),
    :use(:wall, shore, sea),
    :turn(-50),
    :watch(:steady),
    :use(:remove, sea, sea),
    :undo,
    :undo,
    :undo,
  ])
}

test "a plan that's tried and undone in a pause leaves both coasts as they'd have been" {
  set_time_limit(10m)
  var world = World.from_story(:barriers), unbroken = World.from_story(:barriers)
  world.pass_days(1000)
  (west, east) = (grid.cell_at(81, 23), grid.cell_at(121, 23))
  for deed in [Deed.turn(-50), :use(:barrier, west, east), :use(:remove, west, west), :turn(32)] {
    world.wait_paused()
    world.do(deed)
  }

  world.wait_paused()
  expect world.take_notices().is_empty()
  world.pass_days(2650)
  unbroken.pass_days(3650)
  expect world.snapshot == unbroken.snapshot
  expect world.snapshot.tally.beaches == 7_018_145_543
  expect world.report().towns.map(card => (card.gain, card.homes_lost, card.homes_lost_anyway))
    == [(35, 0, 0), (32, 0, 0), (-58, 6, 0), (-5, 0, 0)]
}

test "in a pause, the crests swing right round within a second" {
  var world = World()
  world.obey(:turn_swell(50))
  for _ in 0..60 { world.wait_paused() }
  world.obey(:turn_swell(-50))
  for _ in 0..60 { world.step(1 / F32(60), :paused) }
  expect (world.shown_slant - F32(world.weather.swell().slant)).abs() < 1
}

fn World.rerun_without(self, suspect: Suspect) -> Rerun {
  var again = Rerun(@dossier(), suspect.charge)
  while again.finding() is none { _ = again.advance(7) }
  again
}

test "without its one wall, the opening page's coast is the ghost, to the grain" {
  set_time_limit(2m)
  world = World.opening()
  [suspect] = world.suspects() else panic("there's one suspect")
  var ghost = Coast(), sky = Weather()
  for _ in 0..360 {
    sky.pass_day()
    ghost.pass_day(sky.swell())
  }

  again = world.rerun_without(suspect)
  expect suspect.name == "Upton's wall" and again.replay.coast == ghost
  expect again.finding()?.heights == world.snapshot.ghost_heights
  expect again.finding()?.gains == [0, 0, 0, 0]
}

// There are few places, all close together, so that works are often rebuilt and loads meet them.
type Spot = west | middle | east

type Act =
  | put(works.Kind, Spot)
  | take_away(works.Kind, Spot)
  | tip(Dye, Spot)
  | undo
  | days(Slant)
  | storm

type Dye = pink | orange

fn work_at(kind: works.Kind, spot: Spot) -> Work {
  x = 60 + 3 * F32(Int(spot))
  match kind {
    :wall => Work { kind, from: vec2(x, 44), to: vec2(x, 28) }
    :barrier => Work { kind, from: vec2(x + 1.5, 20), to: vec2(x + 1.5, 32) }
  }
}

// A work or a load, with the positions of the acts that concern it.
data Thing { put: Act, positions: List<Int>, is_there: Bool = true, has_seen_a_day: Bool = false }

// A world with a home in every cell near those places.
fn world_with_homes_by_spots() -> World {
  var world = World()
  world.buildings = List
    .filled_by(200, k => Building {
      town: :middlewick,
      use: :home,
      place: grid.center_of(grid.cell_at(54 + k % 20, 35 + k / 20)),
      seed: 0,
    })
    .filter(home => world.snapshot.is_dry(home.doorstep()))
  world
}

// That world once the acts are done, except for those at some positions. It also returns the
// positions of each suspect's acts, and keeps no record.
fn act_out(acts: [Act], skipped: [Int]) -> (World, List<List<Int>>) {
  var world = world_with_homes_by_spots(), things = List<Thing>()

  // The thing that each click or drag brought or took away.
  var changed = List<Int>()
  for position, act in acts {
    if skipped.has(position) { continue }
    match act {
      :put(kind, spot) => {
        world.build(work_at(kind, spot))
        if things.find_where(thing => thing.is_there and thing.put == act) is some(k) {
          things[k].positions.push(position)
        } else {
          changed.push(things.size)
          things.push(Thing { put: act, positions: [position] })
        }
      }
      :take_away(kind, spot) => {
        k = things.find_where(thing => thing.is_there and thing.put == :put(kind, spot))
          else continue
        world.drag(:remove, work_at(kind, spot).from, work_at(kind, spot).from)
        changed.push(k)
        things[k].is_there = false
        things[k].positions.push(position)
      }
      :tip(dye, spot) => {
        lot = Lot { color: if dye == :pink { :pink } else { :orange }, number: position }
        _ = world.engine.tip_load(Target.at(vec2(59 + 3 * F32(Int(spot)), 36)), lot)
        world.steps.push(:sent(lot))
        changed.push(things.size)
        things.push(Thing { put: act, positions: [position] })
      }
      :undo => {
        world.obey(:undo)
        edit thing = things[changed.pop() else continue]
        thing.is_there = not thing.is_there
        thing.positions.push(position)
      }
      :days(slant) => {
        world.obey(:turn_swell(slant))
        world.pass_days(4)
        for edit thing in things {
          thing.has_seen_a_day = thing.has_seen_a_day or thing.is_there
        }
      }
      :storm => world.obey(:start_storm)
    }

    world.take_snapshot()
  }

  of_works = things.filter(thing => thing.put is :put(_, _)).map(thing => List.filled(1, thing))
  of_sand = Dye.all.map(dye => things.filter(thing => thing.put is :tip(load, _) and load == dye))
  suspected =
    (of_works + of_sand).filter(group => group.any(thing => thing.is_there or thing.has_seen_a_day))
  (world, suspected.map(group => group.flat_map(thing => thing.positions)))
}

fn expect_reruns_to_be_games_without_each_suspect(acts: [Act]) {
  (world, acts_by_suspect) = act_out(acts, [])
  expect world.suspects().size == acts_by_suspect.size
  for k, suspect in world.suspects() {
    (other, _) = act_out(acts, acts_by_suspect[k])
    again = world.rerun_without(suspect)
    expect again.finding() == rerun.Finding {
      gains: other.snapshot.gains,
      homes_lost: other.report().towns.map(card => card.homes_lost),
      heights: other.snapshot.heights,
    }

    expect again.replay.works == other.snapshot.works
    expect again.replay.coast.sand.quarry == other.snapshot.quarry
  }
}

test "whatever is done, a rerun is the game that would have been played without its suspect" (
  acts: [Act; 9],
) {
  set_time_limit(10m)
  expect_reruns_to_be_games_without_each_suspect(acts)
}

test "a rerun keeps a rebuilt wall, one that stood for no days, and the loads that met them" {
  set_time_limit(2m)
  expect_reruns_to_be_games_without_each_suspect([
    :storm, :put(:wall, :west), :tip(:pink, :west), :days(-50), :take_away(:wall, :west),
    :put(:wall, :middle), :tip(:orange, :middle), :take_away(:wall, :middle), :days(50),
    :put(:wall, :west), :put(:wall, :west), :put(:barrier, :east), :tip(:pink, :east), :days(20),
    :take_away(:wall, :west), :days(0), :put(:wall, :east),
  ])
}

test "a rerun puts back each wall but its suspect, and takes back what was tipped in that rerun" {
  set_time_limit(2m)
  expect_reruns_to_be_games_without_each_suspect([
    :storm, :put(:wall, :west), :tip(:pink, :west), :tip(:orange, :west), :undo, :days(-50),
    :take_away(:wall, :west), :days(50), :put(:wall, :west), :tip(:pink, :middle), :days(50),
    :take_away(:wall, :west), :undo, :days(20), :undo, :undo, :days(0), :undo, :days(20),
    :put(:barrier, :east), :take_away(:barrier, :east), :days(20), :undo, :undo,
  ])
}

test "a load that found no room is still tipped in a rerun that has room for it" {
  var world = World()
  place = vec2(70, 50)
  while world.engine.tip_load(Target.at(place), Lot { color: :pink }) > 0 {}
  expect world.engine.tip_load(Target.at(place), Lot { color: :violet }) == 0
  [pink] = world.suspects() else panic("no violet sand was tipped")
  quarry = copy world.rerun_without(pink).replay.coast.sand.quarry
  expect quarry.pink == quarry.orange and quarry.violet < quarry.orange
}

test "a rerun counts a home that fell to a flood which has since gone" {
  set_time_limit(2m)
  var world = crowded_shore(-40)
  world.pass_days(117)
  world.drag(:wall, vec2(10, 30), vec2(10, 20))
  [_, _, _, late] = world.suspects() else panic("there are four walls")
  expect world.rerun_without(late).finding()?.homes_lost
    == world.report().towns.map(card => card.homes_lost)
}

// ## Undo

// A click or a drag near Middlewick, in fifteenths of a cell, and the tenths of a second that
// follow it.
data Slip { tool: tools.Tool, from: (u8, u8), to: (u8, u8)?, tenths: Tenths }

type Tenths = Int where 0 <= it <= 20

fn near_middlewick(spot: (u8, u8)) -> Vec2 { vec2(55 + F32(spot.0) / 15, 25 + F32(spot.1) / 15) }

// The slips are all made in one pause, on a coast with works and drifted sand, and then undone.
fn expect_slips_to_leave_no_trace(slips: [Slip]) {
  var world = World.from_story(:barriers)
  world.drag(:wall, vec2(63, 44), vec2(63, 23))
  world.drag(:pink, vec2(58, 35), vec2(62, 35))
  while not world.trucks.is_empty() { world.step(0.5, :paused) }
  world.pass_days(3)
  world.wait_paused()
  (snapshot, suspects, steps) = (copy world.snapshot, world.suspects(), copy world.steps)
  (figures, buildings) = (world.report(), copy world.buildings)
  for slip in slips {
    world.drag(slip.tool, near_middlewick(slip.from), near_middlewick(slip.to else slip.from))
    world.step(F32(slip.tenths) / 10, :paused)
  }

  while world.steps != steps {
    world.obey(:undo)
    world.wait_paused()
  }

  while not world.trucks.is_empty() { world.step(0.5, :paused) }
  expect world.snapshot == snapshot and world.suspects() == suspects
  expect world.report() == figures and world.buildings == buildings
}

test "whatever is done and undone in a pause leaves the coast and the suspects as they were" (
  slips: [Slip; 4],
) {
  set_time_limit(10m)
  expect_slips_to_leave_no_trace(slips)
}

test "sand that's tipped where a wall was removed is taken back once that wall is back" {
  expect_slips_to_leave_no_trace([
    Slip { tool: :pink, from: (135, 150), to: none, tenths: 0 },
    Slip { tool: :remove, from: (120, 225), to: none, tenths: 20 },
  ])
}

// ## Which side of a wall sand goes to

fn World.click(edit self, tool: tools.Tool, x: F32, y: F32) { @drag(tool, vec2(x, y), vec2(x, y)) }

fn World.wait_for_trucks(edit self) {
  while not @trucks.is_empty() { @wait_paused() }
}

fn World.cards(self) -> List<Int> { @report().towns.map(card => card.gain) }

// No test that asks this tips any orange.
fn World.pink_tipped(self) -> Int { @snapshot.quarry.orange - @snapshot.quarry.pink }

fn World.pink_places(self) -> List<Vec2> {
  cells: List<Cell> = List.filled_by(grid.cell_count, cell => cell)
  cells.filter(cell => @snapshot.pink[cell] > 0).map(cell => grid.center_of(cell))
}

fn first_wall_on(day: Int) -> World {
  var world = World.from_story(:first_wall)
  world.pass_days(day)
  world
}

test "sand that's sent east of Upton's wall all goes to Middlewick, though Upton's beach is nearer" {
  set_time_limit(10m)
  (day, east, loads, cards) = each((3600, 66, 6, [57, -45, -16, -1]), (360, 46, 1, [5, -3, 0, 0]))
  var world = first_wall_on(day)
  expect world.cards() == cards
  world.drag(:pink, vec2(46, 29), vec2(F32(east), 29))
  world.wait_for_trucks()
  expect world.cards()[0] == cards[0] and world.cards()[1] > cards[1]
  expect world.pink_tipped() == loads * coast.load
    and world.pink_places().all(place => place.x > 42)
}

test "a truck goes to the open shore, and not to a wall that the beach has grown along" {
  set_time_limit(10m)
  var world = first_wall_on(5400)
  expect world.cards()[0] == 76
  world.click(:pink, 35, 36)
  world.wait_for_trucks()
  expect world.pink_tipped() == coast.load and world.pink_places().all(place => place.x < 42)
  expect world.cards()[0] > 76 and world.take_notices().is_empty()
}

// Anywhere from the open sea to behind the road.
fn off_middlewick(edit dice: random.Rng) -> Vec2 {
  vec2(50, 18) + vec2(F32(dice.float()), F32(dice.float())) * 32
}

// Whether a walk from one place to the other goes over the middle of a wall that it didn't start
// on.
fn is_across(wall: Work, from: Vec2, to: Vec2) -> Bool {
  steps = ((to - from).length() * 10).to_int_clamped() + 1
  walk = List.filled_by(steps + 1, step => from.mix(to, F32(step) / F32(steps)))
  wall.distance_to(from) >= works.half_width and walk.any(place => wall.distance_to(place) < 0.1)
}

// The last wall is built while the trucks are on their way.
test "whatever walls there are, no sand is tipped across one from the place pointed at" (
  seed: u32,
) {
  set_time_limit(10m)
  var world = World(), dice = random.new(seed)
  for _ in 0..2 {
    world.drag(:wall, off_middlewick(edit dice), off_middlewick(edit dice))
  }

  aim = off_middlewick(edit dice)
  for _ in 0..3 { world.drag(:pink, aim, aim) }
  world.drag(:wall, off_middlewick(edit dice), off_middlewick(edit dice))
  world.wait_for_trucks()
  for place in world.pink_places() {
    expect not world.snapshot.works.any(wall => is_across(wall, aim, place))
  }
}

// The first dry row here is the 36th, so these have water under both their rows, one, or neither.
test "sand is tipped off a seawall, on the side pointed at, and then from the beach that it makes" {
  y = F32(each(35, 36, 37))
  var world = World()
  world.drag(:wall, vec2(48, y), vec2(92, y))
  for _ in 0..3 {
    world.click(:pink, 70, 25)
    world.wait_for_trucks()
  }

  expect world.pink_tipped() == 3 * coast.load and world.take_notices().is_empty()
  expect world.pink_places().all(place => place.y < y - 1 and (place.x - 70).abs() < 6)
}

test "a place on a seawall is served from the side that has water" {
  var world = World()
  world.drag(:wall, vec2(48, 36), vec2(92, 36))
  world.click(:pink, 70, each(35.2, 36, 36.8))
  world.wait_for_trucks()
  expect world.pink_tipped() == coast.load
  expect world.pink_places().all(place => place.y < 35 and (place.x - 70).abs() < 6)
}

test "no truck goes to a place that's walled off from every shore, and a notice says so" {
  // One pen is on land, and the other is at sea.
  y = F32(each(50, 10))
  var world = World()
  corners = [vec2(60, y), vec2(80, y), vec2(70, y + 15), vec2(60, y)]
  for k in 0..3 { world.drag(:wall, corners[k], corners[k + 1]) }
  world.click(:pink, 70, y + 5)
  expect world.trucks.is_empty() and world.steps.size == 3
  expect world.take_notices() == ["No truck goes there, since a wall cuts it off from the shore."]
}

// ## Undoing sand that the waves have had

// One drag is west of Upton's wall, and the later one is east of it.
fn World.tip_on_both_sides(edit self, eastern: tools.Tool) {
  @drag(:pink, vec2(20, 34), vec2(40.2, 34))
  @wait_for_trucks()
  @drag(eastern, vec2(45, 36), vec2(65.2, 36))
  @wait_for_trucks()
}

test "undoing a drag after 180 days leaves the beach that another made across the wall" {
  set_time_limit(2m)
  var world = World.opening()
  world.tip_on_both_sides(each(tools.Tool.violet, tools.Tool.pink))
  world.pass_days(180)
  expect world.cards() == [25, 11, 0, 0]
  quarry = world.snapshot.tally.quarry
  world.obey(:undo)
  expect world.snapshot.tally.quarry == quarry + 6 * coast.load and world.cards() == [25, -6, 0, 0]
}

const too_long = "The pink sand has been on the coast too long to take back."

test "after 181 days each press passes over a drag of sand, and a work can still be undone" {
  set_time_limit(2m)
  var world = World.opening()
  world.click(:barrier, 150, 20)
  world.tip_on_both_sides(:pink)
  world.pass_days(181)
  (snapshot, figures, dossier) = (copy world.snapshot, world.report(), world.dossier())
  for _ in 0..2 {
    world.obey(:undo)
    expect world.take_notices() == [too_long]
    expect world.snapshot == snapshot and world.report() == figures and world.dossier() == dossier
  }

  world.obey(:undo)
  expect world.snapshot.works.map(work => work.kind) == [:wall] and not world.can_undo()
  expect world.suspects().last() is some(pink)
    and pink.name == "Pink sand"
    and pink.places.size == 12
}

// The drag runs along the spit, so that each truck has farther to go than the last.
test "a drag's 180 days run from its last truck's tipping, however long ago its first tipped" {
  set_time_limit(5m)
  (gap, age) = each((1, 180), (1, 181), (200, 0), (200, 180), (200, 181), (0, 720))
  var world = World()
  world.drag(:pink, vec2(124, 40), vec2(138, 40))
  while world.pink_tipped() == 0 { world.wait_paused() }
  expect world.trucks.any(truck => truck.is_due())
  world.pass_days(gap)
  world.wait_for_trucks()
  world.pass_days(age)
  before = copy world.snapshot
  world.obey(:undo)
  expect not world.can_undo()
  if age <= 180 {
    expect world.pink_tipped() == 0
    expect world.take_notices() == ["Undone: the pink sand is sent back."]
  } else {
    expect world.snapshot == before and world.take_notices() == [too_long]
  }
}

test "a drag can be undone while its last truck is on the way, however old its first load is" {
  set_time_limit(2m)
  var world = World()
  world.click(:pink, 30, 36)
  world.wait_for_trucks()
  world.drag(:pink, vec2(124, 40), vec2(138, 40))
  while world.pink_tipped() == coast.load { world.wait_paused() }
  world.pass_days(181)
  for _ in 0..2 { world.obey(:undo) }
  world.wait_for_trucks()
  expect world.take_notices() == ["Undone: the pink sand is sent back.", too_long]
  expect world.pink_tipped() == coast.load
}

// ## Works at the map's ends

fn cards_after_ten_years(slant: Slant, tool: tools.Tool, from: Vec2, to: Vec2) -> List<Int> {
  var world = World()
  world.obey(:turn_swell(slant))
  world.drag(tool, from, to)
  world.pass_days(3600)
  world.cards()
}

// The figures are those of the same clicks, 20 m further from the end.
test "a barrier that touches an end of the map does much what one just inside it does" {
  set_time_limit(10m)
  western = cards_after_ten_years(32, :barrier, vec2(7, 10), vec2(7, 10))
  for k, inside in [5, -15, -4, -1] { expect (western[k] - inside).abs() <= 5 }
  eastern = cards_after_ten_years(-32, :barrier, vec2(185, 20), vec2(185, 20))
  expect (eastern[3] + 25).abs() <= 5
}

test "a stub that touches an end of the map costs no town more than 5 m" {
  set_time_limit(10m)
  tool = each(tools.Tool.barrier, tools.Tool.wall)
  for gain in cards_after_ten_years(32, tool, vec2(0, 10), vec2(3.1, 10)) { expect gain >= -5 }
}

// ## The quarry's last load

const no_more = "The quarry has no more pink sand."
const no_room = "A truck had no room to tip all its sand, so the rest goes back to the quarry."

// The quarry has a part load of pink left, and this many whole ones. The first load here is on high
// ground, where there's only room for some of it.
fn nearly_out_of_pink(whole_loads: Int) -> World {
  var world = World()
  earlier = Lot { color: :pink, number: -1 }
  _ = world.engine.tip_load(Target.at(vec2(10, 53)), earlier)
  for k in 0..59 - whole_loads {
    _ = world.engine.tip_load(Target.at(vec2(F32(k) * 3 + 5, 5)), earlier)
  }

  world.take_snapshot()
  expect 0 < world.snapshot.quarry.pink - whole_loads * coast.load < coast.load
  world
}

test "a truck that tips the quarry's last part load says that there's no more" {
  var world = nearly_out_of_pink(0)
  world.click(:pink, 100, 30)
  world.wait_for_trucks()
  expect world.snapshot.quarry.pink == 0 and world.take_notices() == [no_more]
}

// Behind the wall there's room for three loads and a bit. The trucks all arrive in one frame.
test "only a truck that takes sand back speaks of no room, however little the quarry has" {
  set_time_limit(5m)
  (whole_loads, is_hemmed) = (each(0..6), each(false, true))
  var world = nearly_out_of_pink(whole_loads), due = List<Text>()
  if is_hemmed { world.drag(:wall, vec2(48, 34), vec2(92, 34)) }
  var left = world.snapshot.quarry.pink
  for _ in 0..=whole_loads { world.click(:pink, 70, 36) }
  world.wait_for_trucks()

  // Each truck in turn brings a load, or all that's left, and the room runs out where the quarry
  // ended up.
  for _ in 0..=whole_loads {
    brought = min(left, coast.load)
    tipped = min(brought, left - world.snapshot.quarry.pink)
    if tipped < brought { due.push(no_room) } else if brought < coast.load { due.push(no_more) }
    left -= tipped
  }

  expect world.take_notices() == due and due.has(no_room) == (left > 0)
}
