import ./engine
import ./rules/suspects { label_of }
import ./world { World, cards, click, drag, play_to, story_on, wait_for_trucks }

expect [4, 1, 0, -1].map(homes => Entry { meters: 0, homes }.toll())
  == ["cost 4 homes", "cost 1 home", none, "saved 1 home"]

fn culprit_of(meters: [Int], together: Int) -> Culprit { Column { meters, together }.culprit() }

test culprit_of {
  [], 0           => :nobody
  [5, 0], -5      => :nobody
  [5, 0], -6      => :together(6)
  [-3, -7, -7], 0 => :suspect(1, 7)
  [-7, 2], -7     => :suspect(0, 7)
  [-7, 2], -8     => :together(8)
  [-1, 20], -8    => :suspect(0, 1)
}

test "rows fill in any order, and the leftover and the answers wait for them all" {
  today = Town.all.map(town => TownReport { town, gain: -3, homes_lost: 1 })
  var asked =
    Inquiry(today, ["A", "B"].map(name => Suspect { name, charge: :built(0), places: [] }))
  asked.record(1, Finding { gains: [1.6, -0.4, -3.4, -9], homes_lost: [0, 1, 3, 1], heights: [] })
  expect asked.entry(0, :upton) is none and asked.cards_without(0) is none
  expect asked.cards_without(1)?.map(card => (card.gain, card.homes_lost, card.homes_lost_anyway))
    == [(-5, 1, 0), (-3, 1, 1), (0, 1, 3), (6, 1, 1)]
  expect asked.column(:upton) is none and asked.answer(:upton) is none

  asked.record(0, Finding { gains: [0, 0, 0, 0], homes_lost: [0, 0, 0, 0], heights: [] })
  expect asked.column(:upton) == Column { meters: [-3, -5], together: 5 }
  expect asked.answer(:upton) == "B took 5 m from Upton."
}

// ## The ticket's cases

pub fn ask(world: World) -> Inquiry {
  var asked = Inquiry(world.report().towns, world.suspects())
  for row, suspect in world.suspects() {
    var hearing = engine.hear(world.dossier(), suspect.charge)
    while hearing.advance(500) < 1.0 {}
    asked.record(row, hearing.finding() else panic("it's done"))
  }

  asked
}

pub fn lines_of(asked: Inquiry) -> List<Text> {
  var lines = List<Text>()
  for row, suspect in asked.suspects {
    entries = Town.all
      .filter_map(town => asked.entry(row, town))
      .map(entry => report.signed(entry.meters) + (entry.toll().map(toll => " {toll}") else ""))
    lines.push("{label_of(suspect)}: {entries.join(", ")}")
  }

  together =
    Town.all.filter_map(town => asked.column(town)).map(column => report.signed(column.together))
  in_all = Town.all.map(town => report.signed(asked.in_all(town)))
  lines + ["Together: {together.join(", ")}", "In all: {in_all.join(", ")}"]
}

fn Inquiry.answers(self) -> List<Text> { Town.all.filter_map(town => @answer(town)) }

test "on the opening page, the one suspect accounts for the cards" {
  set_time_limit(2m)
  expect lines_of(ask(World.opening()))
    == ["Upton's wall: +5, −3, 0, 0", "Together: 0, 0, 0, 0", "In all: +5, −3, 0, 0"]
}

test "of three towns' walls, each took from the next town" {
  set_time_limit(20m)
  asked = ask(story_on(:wall_war, 3650))
  expect lines_of(asked) == [
    "Upton's wall: +52, −61, 0, 0",
    "Middlewick's wall: 0, +54 saved 3 homes, −52, 0",
    "Netherby's wall: 0, 0, +55 saved 4 homes, −29",
    "Together: +5, +18, −8, −8",
    "In all: +57, +11, −5, −37",
  ]
  expect asked.answers() == [
    "Nobody took Upton's beach.",
    "Upton's wall took 61 m from Middlewick.",
    "Middlewick's wall took 52 m from Netherby.",
    "Netherby's wall took 29 m from Last Haven.",
  ]
}

test "Middlewick's barriers took more from Netherby together than any did alone" {
  set_time_limit(20m)
  asked = ask(story_on(:barriers, 3650))
  expect lines_of(asked) == [
    "Middlewick's barrier: +22, −24, 0, 0",
    "Middlewick's barrier 2: 0, +3, −2 saved 1 home, +1",
    "Middlewick's barrier 3: 0, +23 saved 2 homes, −15 cost 4 homes, −4",
    "Together: +13, +30, −41, −2",
    "In all: +35, +32, −58, −5",
  ]
  expect asked.answers()[2..] == [
    "The works together took 41 m from Netherby.",
    "Middlewick's barrier 3 took 4 m from Last Haven.",
  ]
}

test "reruns have the storm and the swell that were chosen, and a wall stands where it really stood" {
  set_time_limit(20m)
  var world = World.from_story(:first_wall)
  play_to(edit world, 700)
  world.obey(:start_storm)
  play_to(edit world, 1500)
  click(edit world, :wall, 30, 30)
  play_to(edit world, 2000)
  click(edit world, :remove, 42, 20)
  play_to(edit world, 2500)
  world.obey(:turn_swell(-30))
  play_to(edit world, 3000)
  expect lines_of(ask(world)) == [
    "Upton's wall, removed: +15, −10, −8, −1",
    "Upton's wall 2: +5, −1, 0, 0",
    "Together: +6, −6, −1, 0",
    "In all: +26, −17, −9, −1",
  ]
}

test "sand instead of stone takes nobody's beach" {
  set_time_limit(20m)
  var world = World.from_story(:shared_sand)
  wait_for_trucks(edit world)
  play_to(edit world, 1825)
  asked = ask(world)
  expect lines_of(asked)[..3]
    == ["Pink sand: +7, +3, 0, 0", "Violet sand: 0, +1, +15, 0", "Orange sand: +2, +11, +2, 0"]
  expect asked.answers() == Town.all.map(town => "Nobody took {town.label}'s beach.")
}
