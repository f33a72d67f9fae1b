import shading { vec2 }
import test_tabs { BoundingBox, BrowserTab, css, open_blank_tab, open_tab, wait }
import ./buildings
import ./engine
import ./page/boxes { fit, is_within, layout_faults, patch_under, sizes, window_of }
import ./page/pixels { draw, look, look_across, look_around, look_at_pixel, look_down }
import ./page/steps {
  cards_in, click_at, click_map, drag_pixels, drag_with, fast_forward, hold, loads_tipped,
  notices_in, number_in, open_page, point, press_on, start_over, untouched, wait_for_answers,
}
import ./scene/country
import ./scene/framing { Framing }
import ./scene/holiday { Holiday }
import ./scene/props { Shape }
import ./streets
import ./tools

with test_tabs

test "the page opens on Upton's wall, which has begun to starve Middlewick" {
  set_time_limit(10m)
  tab = open_page()
  wait(1s)
  draw(tab)
  expect look(tab, 42.0, 24.0).is_stone()
  expect tab.texts(css("li.gain h2")) == ["Upton"]
    and tab.texts(css("li.loss h2")) == ["Middlewick"]
}

test "an untouched coast has the sea, the surf, the beach, the fields and a spit" {
  set_time_limit(10m)
  tab = open_page(story: untouched)
  draw(tab)
  expect look(tab, 96.0, 15.0).is_water()
  expect look(tab, 96.0, 15.0).g < look(tab, 96.0, 28.0).g
  expect look_across(tab, 60, 80, 33.5).any(seen => seen.is_white())
  expect look(tab, 84.0, 40.0).is_sand()
  expect look_across(tab, 74, 76, 62.0).any(seen => seen.is_green())
  expect look(tab, 136.0, 43.5).is_sand() and look(tab, 138.0, 51.0).is_water()
}

test "the waves move in the open, and leave the water behind the spit still" {
  set_time_limit(10m)
  tab = open_page(story: untouched)
  draw(tab)
  (open, sheltered) = (look_across(tab, 90, 96, 20.0), look(tab, 135.0, 49.0))
  wait(1s)
  draw(tab)
  later = look_across(tab, 90, 96, 20.0)
  expect List.filled_by(open.size, k => (open[k].g - later[k].g).abs()).any(change => change > 10)
  expect (look(tab, 135.0, 49.0).g - sheltered.g).abs() <= 5
}

test "the coast is drawn again after the GPU is lost" {
  set_time_limit(10m)
  tab = open_page(story: untouched)
  tab.lose_gpu(missing_for: 1s)
  wait(3s)
  draw(tab)
  expect look(tab, 96.0, 15.0).is_water() and look(tab, 84.0, 40.0).is_sand()
}

test "a browser without WebGPU is told so" {
  expect open_tab("/").is_visible("This page needs WebGPU.")
}

test "a wall is shown before it's built, is built by a click, and can be removed" {
  set_time_limit(10m)
  tab = open_page(story: untouched)
  point(tab, 100.0, 30.0)
  draw(tab)
  expect look(tab, 98.5, 28.0).is_white() and not look(tab, 100.0, 28.0).is_stone()

  click_map(tab, 100.0, 30.0)
  wait(1s)
  draw(tab)
  expect look(tab, 100.0, 28.0).is_stone() and look(tab, 100.0, 42.0).is_stone()

  tab.click("Remove")
  click_map(tab, 101.0, 30.0)
  draw(tab)
  expect look(tab, 100.0, 28.0).is_water() and look(tab, 100.0, 42.0).is_sand()
}

test "each of many walls is drawn, and the last one works as the first does" {
  set_time_limit(10m)
  tab = open_page(story: untouched)
  columns = [6.0, 12.0, 18.0, 24.0, 30.0, 84.0]
  for x in columns { click_map(tab, x, 30.0) }
  tab.click("Fast forward")
  wait(5s)
  draw(tab)
  expect columns.all(x => look_down(tab, x, 27, 30).count(seen => seen.is_stone()) > 10)
  expect tab.texts(css("li.loss h2")).has("Netherby")
}

test "a barrier is built along a drag" {
  set_time_limit(10m)
  tab = open_page(story: untouched)
  drag_with(tab, "Barrier", (80.0, 18.0), (110.0, 24.0))
  wait(1s)
  draw(tab)
  expect look_across(tab, 84, 86, 19.0).any(seen => seen.is_stone() and seen.r > 180)
  expect look_across(tab, 104, 106, 23.0).any(seen => seen.is_stone())
  expect look(tab, 105.0, 16.0).is_water()

  // The waves throw up spray on its seaward side.
  expect List
      .filled_by(100, k => look(tab, 85.0 + F64(k) / 5.0, 17.1 + F64(k) / 25.0))
      .count(seen => seen.is_white())
    > 10
}

test "a wall's gain and loss are shaded against the ghost shoreline, and the towns report them" {
  set_time_limit(10m)
  tab = open_page(story: untouched)
  expect tab.texts(css("li h2")) == ["Upton", "Middlewick", "Netherby", "Last Haven"]
  expect cards_in(tab) == ["0 m", "0 m", "0 m", "0 m"]
  expect tab.is_visible("Nobody has, so far.")

  click_map(tab, 42.0, 30.0)
  wait(25s)
  draw(tab)
  expect cards_in(tab) == ["+11 m", "−10 m", "0 m", "0 m"]
  expect tab.is_visible("Middlewick has lost 10 m of beach, and Upton has gained 11 m.")
  expect look_across(tab, 37, 40, 35.5).any(seen => seen.is_green())
  expect look_across(tab, 46, 49, 38.0).any(seen => seen.is_red())
  expect look_down(tab, 37.2, 36, 39).any(seen => seen.is_dark())

  tab.click("Ghost shoreline")
  draw(tab)
  expect not look_across(tab, 37, 40, 35.5).any(seen => seen.is_green())
  expect not look_across(tab, 46, 49, 38.0).any(seen => seen.is_red())
  expect not look_down(tab, 37.2, 36, 39).any(seen => seen.is_dark())
}

test "the dial and the slider both set the swell" {
  set_time_limit(10m)
  tab = open_tab("/")
  tab.resize(960, 600)
  expect tab.is_visible("Swell 32° from the west")
  click_at(tab, css("section > svg"), 30.0, -30.0)
  expect tab.is_visible("Swell 45° from the east") and tab.value("Swell direction") == "45"
  tab.type("Swell direction", "0")
  expect tab.is_visible("Swell straight onshore")
}

test "turning the swell round makes the same wall starve the other town" {
  set_time_limit(10m)
  tab = open_page(story: untouched)
  tab.type("Swell direction", "32")
  tab.click("Fast forward")
  click_map(tab, 42.0, 30.0)
  wait(5s)
  expect tab.is_visible("Year 2, fair")
  expect tab.texts(css("li.loss h2")) == ["Upton"]
    and tab.texts(css("li.gain h2")) == ["Middlewick"]
}

fn figures_after_starting_over(tab: BrowserTab) -> List<Text> {
  start_over(tab, "Upton builds a wall")
  wait(3.6s)
  tab.texts(css("dd, li strong, .swell, .date"))
}

test "starting over leaves nothing of the old works, trucks, swell or storm" {
  set_time_limit(10m)
  tab = open_page(story: untouched)
  fresh = figures_after_starting_over(tab)
  expect fresh.has("Swell 32° from the west") and fresh.has("Year 1, fair")

  tab.type("Swell direction", "45")
  tab.click("Call up a storm")
  click_map(tab, 84.0, 30.0)
  wait(1s)
  tab.click("Pink sand")
  click_map(tab, 70.0, 37.0)
  wait(100ms)
  expect tab.is_visible("Year 1, stormy")

  // No frame comes after these, so the old world never carries them out.
  tab.type("Swell direction", "20")
  click_map(tab, 100.0, 37.0)
  expect figures_after_starting_over(tab) == fresh
}

test "a storm darkens the beach and whitens the open sea, and a pause holds it" {
  set_time_limit(10m)
  tab = open_page(story: untouched)
  tab.click("Call up a storm")
  wait(3s)
  tab.click("Pause")
  wait(10s)
  draw(tab)
  expect tab.is_visible("Year 1, stormy")
  expect look(tab, 84.0, 40.0).r < 212
  expect look_across(tab, 44, 56, 14.5).any(seen => seen.r > 150)
}

test "the towns have homes, beach huts, a road and woods" {
  set_time_limit(10m)
  tab = open_page(story: untouched)
  draw(tab)
  middlewick = buildings.lay_out().filter(building => building.town == :middlewick)
  for building in middlewick {
    seen = look(tab, building.place.x - 0.2, building.place.y - 0.2)
    expect if building.use == :hut { not seen.is_sand() } else { not seen.is_green() }
  }

  road = streets.set_back(82, 0.3)
  expect look(tab, road.x, road.y).is_stone()
  trees = country.plant_trees().filter(tree => 0 < tree.place.x < 190 and tree.place.y < 100)
  expect trees[..20].all(tree => look(tab, tree.place.x, tree.place.y).r < 120)
}

test "trucks bring sand of each color to the shore, and the ledger's total doesn't change" {
  set_time_limit(10m)
  tab = open_page(story: untouched)
  expect tab.texts(css("dt"))
    == ["Beaches and land", "Offshore", "Past the ends", "In the quarry", "Total"]
  before = tab.texts(css("dd"))
  for (label, x) in [("Pink sand", 70.0), ("Violet sand", 82.0), ("Orange sand", 116.0)] {
    tab.click(label)
    click_map(tab, x, 37.0)
  }

  wait(400ms)
  draw(tab)
  expect look_across(tab, 76, 84, 43.0).any(seen => seen.r > 220 and seen.g > 160 and seen.b < 70)

  wait(2s)
  draw(tab)
  (pink, violet, orange) = (look(tab, 70.0, 37.0), look(tab, 82.0, 37.5), look(tab, 116.0, 39.8))
  expect pink.r > pink.b > pink.g + 20
  expect violet.b > violet.r > violet.g + 20
  expect orange.r > orange.g + 60 and orange.g > orange.b + 40

  after = tab.texts(css("dd"))
  expect before[3] == "1,080,000" and after[3] == "1,062,000"
  expect after[0] != before[0] and after[4] == before[4]
}

test "there are parasols, dinghies, yachts and gulls" {
  set_time_limit(10m)
  tab = open_page(story: untouched)
  draw(tab)
  props = Holiday(engine.start().snapshot()).props() + holiday.gulls(0.4)

  // Each has some white in it, and these are all well away from the surf.
  for shape in [Shape.parasol, :dinghy, :yacht, :gull] {
    spot = match shape {
      :parasol => vec2(100, 41)
      :dinghy => vec2(136, 49)
      else => vec2(100, 10)
    }

    nearest = props
      .filter(prop => prop.shape == shape)
      .map(prop => prop.place)
      .min_by(place => (place - spot).length())
    expect look_around(tab, nearest else panic("there's no {shape.name}"))
      .any(seen => seen.is_white())
  }
}

test "golden specks run along the surf" {
  set_time_limit(10m)
  tab = open_page(story: untouched)
  wait(3s)
  draw(tab)

  // A speck is about a pixel wide, so this looks at every row of a band.
  surf = List.filled_by(8, row => look_across(tab, 60, 80, 33.5 + F64(row) / 5.0))
  expect surf.any(row => row.any(seen => seen.r > 200 and seen.b < 130))
}

test "on a phone the map is turned, and a wall goes where it's tapped" {
  set_time_limit(10m)
  tab = open_page(story: untouched)
  tab.resize(390, 800)
  wait(200ms)
  (first, last) = (tab.bounding_box("Rock wall"), tab.bounding_box("Help"))
  expect first.x >= 0.0 and last.x + last.width <= 390.0

  click_at(tab, css("canvas"), 240.0, 200.0)
  wait(1s)
  draw(tab)
  expect look_at_pixel(tab, 240.0, 200.0).is_stone() and look_at_pixel(tab, 260.0, 300.0).is_water()
  expect look_at_pixel(tab, 137.0, 229.0).is_green()
}

test "keys choose a tool, pause, hide the ghost and open the help" {
  tab = open_tab("/")
  for key in ["3", "p", "g"] { tab.press(key) }
  expect tab.attribute("Pink sand", "aria-pressed") == "true"
  expect tab.attribute("Pause", "aria-pressed") == "true"
  expect not tab.is_checked("Ghost shoreline")

  tab.press("?")
  expect tab.is_visible("A beach is a slow river of sand")
  tab.click("Back to the beach")
  expect not tab.is_visible("A beach is a slow river of sand")
}

test "the arrow keys and Enter use a tool, and a use that does nothing says so" {
  set_time_limit(10m)
  tab = open_page(story: untouched)
  tab.focus(css("canvas"))
  for key in ["6", "right", "right", "enter", "1", "enter"] { tab.press(key) }
  wait(1s)
  draw(tab)
  expect tab.is_visible("There's no wall or barrier there.")
  expect look(tab, 102.0, 30.0).is_stone()
}

test "Middlewick's barriers cost Netherby its seafront homes" {
  set_time_limit(10m)
  tab = open_page(story: "Middlewick tries barriers")
  tab.click("Fast forward")
  tab.click("Ghost shoreline")  // Its red hatching could pass for a roof.
  wait(500ms)
  draw(tab)
  home = streets.set_back(101 - 5, 2.1)
  roof = look(tab, home.x, home.y - 0.3)
  expect look_around(tab, home).count(seen => seen.is_like(roof)) > 15
  expect tab.count(css("li small")) == 0

  wait(46s)
  draw(tab)
  expect tab.texts(css("li:has(small) h2")) == ["Netherby"]
  expect tab.has_text(css("li small"), "homes lost (ghost: 0)")
  expect look_around(tab, home).count(seen => seen.is_like(roof)) < 5
}

test "a second finger doesn't turn a tap into a drag" {
  set_time_limit(10m)
  tab = open_page(is_touch: true)
  for label in ["Pause", "Pink sand"] { tab.click(label) }
  tab.finger_down(css("canvas"), 350.0, 270.0)
  tab.finger_down(css("canvas"), 550.0, 270.0, finger: 2)
  tab.finger_move(css("canvas"), 351.0, 270.0)
  tab.finger_up()
  tab.finger_up(finger: 2)
  expect loads_tipped(tab) == 1
}

test "a right click on the dial leaves the swell alone" {
  set_time_limit(10m)
  tab = open_tab("/")
  tab.resize(960, 600)
  tab.right_click(css("section > svg"))
  expect tab.is_visible("Swell 32° from the west")
}

// One finger is put down, dragged and lifted. A second comes down after the first's step number
// `comes`, wanders after each step, and is lifted after the step number `goes`.
fn drag_with_stray_finger(
  tab: BrowserTab,
  target: Str,
  path: [(F64, F64); 2],
  stray: (F64, F64),
  comes: Int,
  goes: Int,
) {
  for step in 0..3 {
    match step {
      0 => tab.finger_down(target, path[0].0, path[0].1)
      1 => tab.finger_move(target, path[1].0, path[1].1)
      else => tab.finger_up()
    }

    if step == comes { tab.finger_down(target, stray.0, stray.1, finger: 2) }
    if comes <= step <= goes {
      tab.finger_move(target, stray.0 + F64(step + 1), stray.1, finger: 2)
    }

    if step == goes { tab.finger_up(finger: 2) }
  }
}

test "a drag on the map or the dial is its first finger's, whenever a second comes and goes" {
  set_time_limit(10m)
  (comes, goes) = each((0, 0), (0, 1), (0, 2), (1, 1), (1, 2))
  tab = open_page(is_touch: true)
  for label in ["Pause", "Pink sand"] { tab.click(label) }
  drag_with_stray_finger(
    tab,
    css("canvas"),
    [(350.0, 270.0), (395.0, 270.0)],
    (550.0, 270.0),
    comes,
    goes,
  )
  expect loads_tipped(tab) == 3

  drag_with_stray_finger(
    tab,
    css("section > svg"),
    [(0.0, -30.0), (30.0, -30.0)],
    (-30.0, -30.0),
    comes,
    goes,
  )
  expect tab.is_visible("Swell 45° from the east")
}

test "holding Enter sends one truck" {
  set_time_limit(10m)
  tab = open_page()
  for label in ["Pause", "Pink sand"] { tab.click(label) }
  tab.focus(css("canvas"))
  tab.press("left")
  hold(tab, "enter", 9)
  expect loads_tipped(tab) == 1
}

test "every shortcut does the same when it's held as when it's tapped" {
  key = each(keys.commands.map(command => command.keys.replace("mod", "ctrl")))
  (tapped, held) = (open_tab("/"), open_tab("/"))
  tapped.press(key)
  hold(held, key, 1)
  expect held.screen() == tapped.screen()
}

test "Shift and the arrow keys draw a slanting wall, as a drag does" {
  set_time_limit(10m)
  tab = open_page(story: untouched)
  tab.focus(css("canvas"))
  for _ in 0..4 {
    for key in ["shift+right", "shift+up"] { tab.press(key) }
  }

  tab.press("enter")
  wait(1s)
  draw(tab)
  expect look(tab, 99.0, 27.0).is_stone() and look(tab, 105.0, 21.0).is_stone()
  expect look(tab, 108.0, 28.0).is_water()
}

fn figures_after(tab: BrowserTab) -> List<Text> {
  fast_forward(tab, 2s)
  wait(300ms)
  tab.texts(css("dd, li strong, .date"))
}

// The keys start from (96, 30), and each takes the tool three cells.
test "with any tool, the keys can make the drag that a mouse makes" {
  set_time_limit(10m)
  tool = each(tools.Tool.all)
  tab = open_page(is_paused: true)
  var outcomes = List<List<Text>>()
  for uses_keys in [false, true] {
    start_over(tab, "Middlewick tries barriers")
    if uses_keys {
      tab.click(tool.label)
      tab.focus(css("canvas"))
      for key in ["left", "shift+left", "shift+left", "shift+up", "enter"] { tab.press(key) }
    } else {
      drag_with(tab, tool.label, (93.0, 30.0), (87.0, 27.0))
    }

    outcomes.push(figures_after(tab))
  }

  expect outcomes[1] == outcomes[0]
}

test "Help is within reach on a small tablet" {
  set_time_limit(10m)
  tab = open_blank_tab()
  tab.add_touch_screen()
  tab.visit("/")
  tab.resize(960, 600)
  help = tab.bounding_box("Help")
  expect help.x + help.width <= 960.0
}

test "every control is inside the window at any width, with a mouse or a finger" {
  set_time_limit(10m)
  tab = open_blank_tab()
  if each(false, true) { tab.add_touch_screen() }
  tab.visit("/")
  for width in 321..1300 by 20 {
    for height in [600, 900] {
      tab.resize(width, height)
      for box in tab.bounding_boxes(css("button, input")) {
        expect box.x >= 0.0 and box.x + box.width <= F64(width)
      }
    }
  }
}

fn has_surf_at_netherby(tab: BrowserTab) -> Bool {
  wait(800ms)
  draw(tab)
  [35.5, 36.5].any(y => look_across(tab, 100, 114, y).any(seen => seen.is_white()))
}

test "in a pause, the surf goes and comes back within a second of a barrier being built or removed" {
  set_time_limit(10m)
  tab = open_page()
  tab.click("Pause")
  expect has_surf_at_netherby(tab)
  figures = tab.texts(css("dd, li, .date"))

  drag_with(tab, "Barrier", (81.0, 23.0), (121.0, 23.0))
  expect not has_surf_at_netherby(tab)
  expect tab.texts(css("dd, li, .date")) == figures

  tab.click("Remove")
  click_map(tab, 101.0, 23.0)
  expect has_surf_at_netherby(tab)
  expect tab.texts(css("dd, li, .date")) == figures
}

test "Last Haven's card leaves its homes in view on the opening page" {
  set_time_limit(10m)
  tab = open_page()
  card = tab.bounding_boxes(css("li"))[3]
  expect not patch_under(card, tab.bounding_box(css("canvas"))).hides_a_building()
}

// No story costs every town homes. So Netherby's card shows how a card grows, and the rest, which
// are of the same size, are each tried with that much more.
test "at five sizes, the cards and the tools leave the coast in view, whoever has lost homes" {
  set_time_limit(10m)
  tab = open_page(story: "Middlewick tries barriers", is_paused: true, is_touch: each(false, true))
  var first_day = List<List<BoundingBox>>()
  for size in sizes {
    fit(tab, size)
    first_day.push(tab.bounding_boxes(css("li")))
  }

  fast_forward(tab, 40.5s)
  wait(300ms)
  expect cards_in(tab) == ["+35 m", "+32 m", "−58 m", "−5 m"]
  expect tab.texts(css("li small")) == ["6 homes lost (ghost: 0)"]

  var faults = List<Text>()
  for k, size in sizes {
    fit(tab, size)
    (plain, cards) = (first_day[k], tab.bounding_boxes(css("li")))
    rise = plain[2].y - cards[2].y
    grown = plain.map(card => BoundingBox { ..card, y: card.y - rise, height: cards[2].height })
    var found = List<Text>()
    if cards != [plain[0], plain[1], grown[2], plain[3]] { found.push("a card has moved") }
    if plain.any(card => (card.width, card.height) != (plain[2].width, plain[2].height)) {
      found.push("the cards differ in size")
    }

    if tab.overflows_horizontally(css("li")) { found.push("a card's words don't fit") }
    for tool in ["Rock wall", "Barrier", "Pink sand", "Remove"] {
      tab.click(tool)
      for boxes in [plain, cards, grown] { found.append(layout_faults(tab, boxes)) }
    }

    for fault in Set.of(found) { faults.push("at {size.0}x{size.1} {fault}") }
  }

  expect faults.join(", ") == ""
}

const key_labels: List<Text> = ["without your works", "gained", "lost"]

fn sand_in_help(tab: BrowserTab) -> List<Int> {
  tab.click("Help")
  expect key_labels.all(label => tab.count(css("dialog span", text: label)) == 1)
  shown = tab.texts(css("dialog .sand dd"))
  tab.click("Back to the beach")
  shown.map(figure => number_in(figure))
}

test "on a phone, Help has the ghost's key and the sand's figures, which follow a truck" {
  set_time_limit(10m)
  tab = open_page(is_touch: true)
  fit(tab, (390, 800))
  for label in ["Pause", "Pink sand"] { tab.click(label) }
  start_over(tab, untouched)
  expect sand_in_help(tab)[3..] == [1_080_000, 14_546_079]

  map = tab.bounding_box(css("canvas"))
  beach = Framing(F32(map.width), F32(map.height)).spot_of(vec2(63, 37))
  tab.finger_down(css("canvas"), map.width * beach.x, map.height * beach.y)
  tab.finger_up()
  wait(3s)
  after = sand_in_help(tab)
  expect after[3..] == [1_074_000, 14_546_079] and after[..4].sum() == after[4]
}

// These are on each side of every width and height at which the page leaves something out.
test "in any window, Help has the key and the sand's figures just as a large page shows them" {
  set_time_limit(10m)
  tab = open_page()
  tab.click("Pause")
  wait(300ms)
  shown = tab.texts(css(".key span, section :is(h2, dt, dd)"))
  expect shown.size == 14
  tab.click("Help")
  for width in [320, 760, 761, 940, 941] {
    for height in [390, 500, 501, 1000] {
      fit(tab, (width, height))
      expect tab.texts(css("dialog :is(.key span, .sand :is(h2, dt, dd))")) == shown
      expect not tab.overflows_horizontally(css("dialog"))
    }
  }
}

// This suspect has the longest name in any story, and its rerun gives two cards a toll.
test "at five sizes, the table fits, and the strip hides no building, shore, card or control" {
  set_time_limit(20m)
  is_touch = each(false, true)
  tab = open_page(story: "Middlewick tries barriers", is_paused: true, is_touch: is_touch)
  fast_forward(tab, 40.5s)
  press_on(tab, "Who took it?", is_touch)
  wait_for_answers(tab)

  var faults = List<Text>()
  for size in sizes {
    fit(tab, size)
    window = window_of(size)
    var found = List<Text>()
    if not tab.bounding_boxes(css("dialog, dialog > *")).all(box => is_within(box, window)) {
      found.push("the inquiry is cut off")
    }

    if tab.overflows_horizontally(css("dialog :is(.entries, th, td)")) {
      found.push("the table's words don't fit")
    }

    press_on(tab, "Middlewick's barrier 3", is_touch)
    expect tab.texts(css("li:has(small) h2")) == ["Middlewick", "Netherby"]
    strip = tab.bounding_box(css(".strip"))
    if not is_within(strip, window) { found.push("the strip is cut off") }
    if tab.bounding_boxes(css(".tools, header, section")).any(panel => strip.overlaps(panel)) {
      found.push("the strip meets a panel")
    }

    found.append(layout_faults(tab, tab.bounding_boxes(css("li"))))
    for fault in found { faults.push("at {size.0}x{size.1} {fault}") }
    press_on(tab, "Back", is_touch)
  }

  expect faults.join(", ") == ""
}

test "Help explains the inquiry, and lists its key" {
  tab = open_tab("/")
  tab.press("?")
  expect tab.has_text(css("dialog"), "“Who took it?” opens an inquiry.")
  expect tab.has_text(css("dl.shortcuts"), "Who took it?") and tab.texts(css("kbd kbd")).has("W")
}

test "Help explains undo, and lists its keys" {
  tab = open_tab("/")
  tab.press("?")
  expect tab.has_text(css("dialog"), "“Undo” takes back your latest click or drag")
  expect tab.has_text(css("dialog"), "Sand can only be taken back for 180 days")
  expect tab.has_text(css("dl.shortcuts"), "Undo")
  expect tab.texts(css("kbd kbd")).count(key => key == "Z") == 2
}

test "at five sizes, a mouse, a finger or Enter can press Undo, and no notice gets in the way" {
  set_time_limit(10m)
  is_touch = each(false, true)
  tab = open_page(story: untouched, is_paused: true, is_touch: is_touch)
  for k in 0..15 { click_map(tab, 5.0 + F64(k) * 8.0, 30.0) }
  for size in sizes {
    fit(tab, size)
    for _ in 0..2 { press_on(tab, "Undo", is_touch) }
    tab.press_in("Undo", "enter")
    wait(600ms)
    expect notices_in(tab) == ["Undone: the wall is taken away."]

    (button, notices) = (tab.bounding_box("Undo"), tab.bounding_boxes(css(".notice")))
    window = window_of(size)
    expect is_within(button, window) and min(button.width, button.height) >= 24.0
    expect notices.all(notice => is_within(notice, window) and not notice.overlaps(button))
  }

  expect tab.is_disabled("Undo")
}

// ## The sea past the map's ends

// This window is 256 cells by 88, at five pixels to a cell, so it shows 32 past each end.
fn wide_pixel(x: F64, y: F64) -> (F64, F64) { ((x + 32.0) * 5.0, (y + 1.0) * 5.0) }

// How much the waves change the water's brightness at each place, as one of them goes by.
fn swell_seen_at(tab: BrowserTab, places: [(F64, F64)]) -> List<Int> {
  var greens = places.map(_ => List<Int>())
  for _ in 0..6 {
    wait(200ms)
    draw(tab)
    for k, (x, y) in places {
      (across, down) = wide_pixel(x, y)
      greens[k].push(look_at_pixel(tab, across, down).g)
    }
  }

  greens.map(seen => (seen.max() else 0) - (seen.min() else 0))
}

test "a wide window shows waves getting round a wall at an end of the map, and its shadow beyond" {
  set_time_limit(10m)
  tab = open_page(story: untouched, is_paused: true)
  fit(tab, (1280, 440))
  for (from, to) in [(0.0, 30.0), (162.0, 192.0)] {
    drag_pixels(tab, wide_pixel(from, 22.0), wide_pixel(to, 22.0))
  }

  wait(1s)
  [west, east, shadow] = swell_seen_at(tab, [(-8.0, 22.0), (210.0, 22.0), (193.0, 29.0)])
    else panic("there are three places")
  expect min(west, east) > 10 and shadow < min(west, east)
}
