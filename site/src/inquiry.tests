import shading { vec2 }
import ./engine
import ./rules/coast { Coast }
import ./rules/pile { Color }
import ./rules/rerun { Rerun }
import ./rules/suspects { label_of }
import ./rules/weather { Slant, Weather }
import ./rules/works { Work }
import ./trucks { no_room }
import ./world {
  World, click, crowded_shore, drag, homes_in_block, pass_days, pink_tipped, play_to, settle,
  story_on, tip_at_once, wait_for_trucks,
}

// ## The table and the answers

expect [4, 1, 0, -1].map(homes => Entry { meters: 0, homes }.toll())
  == ["cost 4 homes", "cost 1 home", none, "saved 1 home"]

fn culprit_of(meters: [Int], together: Int) -> Culprit { Column { meters, together }.culprit() }

test culprit_of {
  [], 0           => :nobody
  [5, 0], -5      => :nobody
  [5, 0], -6      => :together(6)
  [-3, -7, -7], 0 => :suspect(1, 7)
  [-7, 2], -7     => :suspect(0, 7)
  [-7, 2], -8     => :together(8)
  [-1, 20], -8    => :suspect(0, 1)
}

test "rows fill in any order, and the leftover and the answers wait for them all" {
  today = Town.all.map(town => TownReport { town, gain: -3, homes_lost: 1 })
  var asked = Inquiry(today, ["A", "B"].map(name => Suspect { name, charge: :built(0), marks: [] }))
  asked.record(1, Finding { gains: [1.6, -0.4, -3.4, -9], homes_lost: [0, 1, 3, 1], heights: [] })
  expect asked.entry(0, :upton) is none and asked.cards_without(0) is none
  expect asked.cards_without(1)?.map(card => (card.gain, card.homes_lost, card.homes_lost_anyway))
    == [(-5, 1, 0), (-3, 1, 1), (0, 1, 3), (6, 1, 1)]
  expect asked.column(:upton) is none and asked.answer(:upton) is none

  asked.record(0, Finding { gains: [0, 0, 0, 0], homes_lost: [0, 0, 0, 0], heights: [] })
  expect asked.column(:upton) == Column { meters: [-3, -5], together: 5 }
  expect asked.answer(:upton) == "B took 5 m from Upton."
}

// ## Whole inquiries

pub fn ask(world: World) -> Inquiry {
  var asked = Inquiry(world.report().towns, world.suspects())
  for row, suspect in world.suspects() {
    var hearing = engine.hear(world.dossier(), suspect.charge)
    while hearing.advance(500) < 1.0 {}
    asked.record(row, hearing.finding() else panic("it's done"))
  }

  asked
}

pub fn lines_of(asked: Inquiry) -> List<Text> {
  var lines = List<Text>()
  for row, suspect in asked.suspects {
    entries = Town.all
      .filter_map(town => asked.entry(row, town))
      .map(entry => report.signed(entry.meters) + (entry.toll().map(toll => " {toll}") else ""))
    lines.push("{label_of(suspect)}: {entries.join(", ")}")
  }

  together =
    Town.all.filter_map(town => asked.column(town)).map(column => report.signed(column.together))
  in_all = Town.all.map(town => report.signed(asked.in_all(town)))
  lines + ["Together: {together.join(", ")}", "In all: {in_all.join(", ")}"]
}

fn Inquiry.answers(self) -> List<Text> { Town.all.filter_map(town => @answer(town)) }

test "on the opening page, the one suspect accounts for the cards" {
  set_time_limit(2m)
  expect lines_of(ask(World.opening()))
    == ["Upton's wall: +5, −3, 0, 0", "Together: 0, 0, 0, 0", "In all: +5, −3, 0, 0"]
}

test "of three towns' walls, each took from the next town" {
  set_time_limit(20m)
  asked = ask(story_on(:wall_war, 3650))
  expect lines_of(asked) == [
    "Upton's wall: +52, −61, 0, 0",
    "Middlewick's wall: 0, +54 saved 3 homes, −52, 0",
    "Netherby's wall: 0, 0, +55 saved 4 homes, −29",
    "Together: +5, +18, −8, −8",
    "In all: +57, +11, −5, −37",
  ]
  expect asked.answers() == [
    "Nobody took Upton's beach.",
    "Upton's wall took 61 m from Middlewick.",
    "Middlewick's wall took 52 m from Netherby.",
    "Netherby's wall took 29 m from Last Haven.",
  ]
}

test "Middlewick's barriers took more from Netherby together than any did alone" {
  set_time_limit(20m)
  asked = ask(story_on(:barriers, 3650))
  expect lines_of(asked) == [
    "Middlewick's barrier: +22, −24, 0, 0",
    "Middlewick's barrier 2: 0, +3, −2 saved 1 home, +1",
    "Middlewick's barrier 3: 0, +23 saved 2 homes, −15 cost 4 homes, −4",
    "Together: +13, +30, −41, −2",
    "In all: +35, +32, −58, −5",
  ]
  expect asked.answers()[2..] == [
    "The works together took 41 m from Netherby.",
    "Middlewick's barrier 3 took 4 m from Last Haven.",
  ]
}

test "reruns have the storm and the swell that were chosen, and a wall stands where it really stood" {
  set_time_limit(20m)
  var world = World.from_story(:first_wall)
  play_to(edit world, 700)
  world.obey(:start_storm)
  play_to(edit world, 1500)
  click(edit world, :wall, 30, 30)
  play_to(edit world, 2000)
  click(edit world, :remove, 42, 20)
  play_to(edit world, 2500)
  world.obey(:turn_swell(-30))
  play_to(edit world, 3000)
  expect lines_of(ask(world)) == [
    "Upton's wall, removed: +15, −10, −8, −1",
    "Upton's wall 2: +5, −1, 0, 0",
    "Together: +6, −6, −1, 0",
    "In all: +26, −17, −9, −1",
  ]
}

test "sand instead of stone takes nobody's beach" {
  set_time_limit(20m)
  var world = World.from_story(:shared_sand)
  wait_for_trucks(edit world)
  play_to(edit world, 1825)
  asked = ask(world)
  expect lines_of(asked)[..3]
    == ["Pink sand: +7, +3, 0, 0", "Violet sand: 0, +1, +15, 0", "Orange sand: +2, +11, +2, 0"]
  expect asked.answers() == Town.all.map(town => "Nobody took {town.label}'s beach.")
}

test "a drag of pink east of Upton's wall more than makes up Middlewick's loss" {
  set_time_limit(5m)
  var world = World.opening()
  drag(edit world, :pink, vec2(46, 29), vec2(66, 29))
  wait_for_trucks(edit world)
  play_to(edit world, 720)
  expect lines_of(ask(world)) == [
    "Upton's wall: +8, −5, −1, 0",
    "Pink sand: 0, +17, 0, 0",
    "Together: +3, −3, 0, 0",
    "In all: +11, +9, −1, 0",
  ]
}

test "a barrier that touches the west end is a suspect like any other" {
  set_time_limit(10m)
  var world = World()
  click(edit world, :barrier, 7, 10)
  click(edit world, :wall, 84, 30)
  play_to(edit world, 1800)
  expect lines_of(ask(world)) == [
    "Upton's barrier: +2, −10, +1, −1",
    "Middlewick's wall: 0, +34, −31, −2",
    "Together: +1, +4, −2, +1",
    "In all: +3, +28, −32, −2",
  ]
}

test "sand that a wall kept out is no suspect, though the wall's rerun tips it" {
  set_time_limit(2m)
  var world = World()
  click(edit world, :pink, 70, 25)
  drag(edit world, :wall, vec2(50, 30), vec2(90, 30))
  wait_for_trucks(edit world)
  expect pink_tipped(world) == 0 and world.take_notices() == [no_room]
  play_to(edit world, 90)
  expect lines_of(ask(world))
    == ["Middlewick's wall: 0, +1, −1, 0", "Together: 0, +3, 0, 0", "In all: 0, +4, −1, 0"]
}

// ## Reruns

fn rerun_without(world: World, suspect: Suspect) -> Rerun {
  var again = Rerun(world.dossier(), suspect.charge)
  while again.finding() is none { _ = again.advance(7) }
  again
}

test "without its one wall, the opening page's coast is the ghost, to the grain" {
  set_time_limit(2m)
  world = World.opening()
  [suspect] = world.suspects() else panic("there's one suspect")
  var ghost = Coast(), sky = Weather()
  for _ in 0..360 {
    sky.pass_day()
    ghost.pass_day(sky.swell())
  }

  again = rerun_without(world, suspect)
  expect suspect.name == "Upton's wall" and again.coast == ghost
  expect again.finding()?.heights == world.snapshot.ghost_heights
  expect again.finding()?.gains == [0, 0, 0, 0]
}

test "a load that found no room is still tipped in a rerun that has room for it" {
  var world = World()
  place = vec2(70, 50)
  while tip_at_once(edit world, :pink, place) > 0 {}
  expect tip_at_once(edit world, :violet, place) == 0
  [pink] = world.suspects() else panic("no violet sand was tipped")
  quarry = copy rerun_without(world, pink).coast.sand.quarry
  expect quarry.pink == quarry.orange and quarry.violet < quarry.orange
}

test "a rerun counts a home that fell to a flood which has since gone" {
  set_time_limit(2m)
  var world = crowded_shore(-40)
  pass_days(edit world, 117)
  drag(edit world, :wall, vec2(10, 30), vec2(10, 20))
  [_, _, _, late] = world.suspects() else panic("there are four walls")
  expect rerun_without(world, late).finding()?.homes_lost
    == world.report().towns.map(card => card.homes_lost)
}

// ## Reruns against games that were played without the suspect

// There are few places, all close together, so that works are often rebuilt and loads meet them.
type Spot = west | middle | east

type Act =
  | put(works.Kind, Spot)
  | take_away(works.Kind, Spot)
  | tip(Dye, Spot)
  | undo
  | days(Slant)
  | storm

type Dye = pink | orange

fn work_at(kind: works.Kind, spot: Spot) -> Work {
  x = 60 + 3 * F32(Int(spot))
  match kind {
    :wall => Work { kind, from: vec2(x, 44), to: vec2(x, 28) }
    :barrier => Work { kind, from: vec2(x + 1.5, 20), to: vec2(x + 1.5, 32) }
  }
}

// A work or a load, with the positions of the acts that concern it.
data Thing { put: Act, positions: List<Int>, is_there: Bool = true, has_seen_a_day: Bool = false }

// A world with a home in every cell near those places.
fn world_with_homes_by_spots() -> World {
  var world = World()
  homes = homes_in_block(:middlewick, 54, 35, 20, 10)
  settle(edit world, homes.filter(home => world.snapshot.is_dry(home.doorstep())))
  world
}

// That world once the acts are done, except for those at some positions. It also returns the
// positions of each suspect's acts, and keeps no record.
fn act_out(acts: [Act], skipped: [Int]) -> (World, List<List<Int>>) {
  var world = world_with_homes_by_spots(), things = List<Thing>()

  // The thing that each click or drag brought or took away.
  var changed = List<Int>()
  for position, act in acts {
    if skipped.has(position) { continue }
    match act {
      :put(kind, spot) => {
        work = work_at(kind, spot)
        drag(edit world, if kind == :wall { :wall } else { :barrier }, work.from, work.to)
        if things.find_where(thing => thing.is_there and thing.put == act) is some(k) {
          things[k].positions.push(position)
        } else {
          changed.push(things.size)
          things.push(Thing { put: act, positions: [position] })
        }
      }
      :take_away(kind, spot) => {
        k = things.find_where(thing => thing.is_there and thing.put == :put(kind, spot))
          else continue
        drag(edit world, :remove, work_at(kind, spot).from, work_at(kind, spot).from)
        changed.push(k)
        things[k].is_there = false
        things[k].positions.push(position)
      }
      :tip(dye, spot) => {
        color: Color = if dye == :pink { :pink } else { :orange }
        _ = tip_at_once(edit world, color, vec2(59 + 3 * F32(Int(spot)), 36))
        changed.push(things.size)
        things.push(Thing { put: act, positions: [position] })
      }
      :undo => {
        world.obey(:undo)
        edit thing = things[changed.pop() else continue]
        thing.is_there = not thing.is_there
        thing.positions.push(position)
      }
      :days(slant) => {
        world.obey(:turn_swell(slant))
        pass_days(edit world, 4)
        for edit thing in things {
          thing.has_seen_a_day = thing.has_seen_a_day or thing.is_there
        }
      }
      :storm => world.obey(:start_storm)
    }
  }

  of_works = things.filter(thing => thing.put is :put(_, _)).map(thing => List.filled(1, thing))
  of_sand = Dye.all.map(dye => things.filter(thing => thing.put is :tip(load, _) and load == dye))
  suspected =
    (of_works + of_sand).filter(group => group.any(thing => thing.is_there or thing.has_seen_a_day))
  (world, suspected.map(group => group.flat_map(thing => thing.positions)))
}

fn expect_reruns_to_be_games_without_each_suspect(acts: [Act]) {
  (world, acts_by_suspect) = act_out(acts, [])
  expect world.suspects().size == acts_by_suspect.size
  for k, suspect in world.suspects() {
    (other, _) = act_out(acts, acts_by_suspect[k])
    again = rerun_without(world, suspect)
    expect again.finding() == rerun.Finding {
      gains: other.snapshot.gains,
      homes_lost: other.report().towns.map(card => card.homes_lost),
      heights: other.snapshot.heights,
    }

    expect again.coast.works == other.snapshot.works
    expect again.coast.sand.quarry == other.snapshot.quarry
  }
}

test "whatever is done, a rerun is the game that would have been played without its suspect" (
  acts: [Act; 9],
) {
  set_time_limit(10m)
  expect_reruns_to_be_games_without_each_suspect(acts)
}

test "a rerun keeps a rebuilt wall, one that stood for no days, and the loads that met them" {
  set_time_limit(2m)
  expect_reruns_to_be_games_without_each_suspect([
    :storm, :put(:wall, :west), :tip(:pink, :west), :days(-50), :take_away(:wall, :west),
    :put(:wall, :middle), :tip(:orange, :middle), :take_away(:wall, :middle), :days(50),
    :put(:wall, :west), :put(:wall, :west), :put(:barrier, :east), :tip(:pink, :east), :days(20),
    :take_away(:wall, :west), :days(0), :put(:wall, :east),
  ])
}

test "a rerun puts back each wall but its suspect, and takes back what was tipped in that rerun" {
  set_time_limit(2m)
  expect_reruns_to_be_games_without_each_suspect([
    :storm, :put(:wall, :west), :tip(:pink, :west), :tip(:orange, :west), :undo, :days(-50),
    :take_away(:wall, :west), :days(50), :put(:wall, :west), :tip(:pink, :middle), :days(50),
    :take_away(:wall, :west), :undo, :days(20), :undo, :undo, :days(0), :undo, :days(20),
    :put(:barrier, :east), :take_away(:barrier, :east), :days(20), :undo, :undo,
  ])
}
