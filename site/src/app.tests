import shading { vec2 }
import test_tabs { BoundingBox, BrowserTab, becomes_true, css, open_blank_tab, open_tab, wait }
import ./buildings
import ./engine
import ./page/boxes { fit, is_within, layout_faults, patch_under, sizes, window_of }
import ./page/pixels { draw, look, look_across, look_around, look_at_pixel, look_down }
import ./page/steps {
  cards_in, choose_on_opening_page, click_at, click_map, click_with, drag_pixels, drag_with,
  fast_forward, hold, load_page, loads_tipped, notices_in, number_in, open_page, point, press_on,
  start_over, table_in, undo_by, untouched, wait_for_answers,
}
import ./scene/country
import ./scene/framing { Framing }
import ./scene/holiday { Holiday }
import ./scene/props { Shape }
import ./streets
import ./tools

with test_tabs

test "the page opens on Upton's wall, which has begun to starve Middlewick" {
  set_time_limit(10m)
  tab = open_page()
  wait(1s)
  draw(tab)
  expect look(tab, 42.0, 24.0).is_stone()
  expect tab.texts(css("li.gain h2")) == ["Upton"]
    and tab.texts(css("li.loss h2")) == ["Middlewick"]
}

test "an untouched coast has the sea, the surf, the beach, the fields and a spit" {
  set_time_limit(10m)
  tab = open_page(story: untouched)
  draw(tab)
  expect look(tab, 96.0, 15.0).is_water()
  expect look(tab, 96.0, 15.0).g < look(tab, 96.0, 28.0).g
  expect look_across(tab, 60, 80, 33.5).any(seen => seen.is_white())
  expect look(tab, 84.0, 40.0).is_sand()
  expect look_across(tab, 74, 76, 62.0).any(seen => seen.is_green())
  expect look(tab, 136.0, 43.5).is_sand() and look(tab, 138.0, 51.0).is_water()
}

test "the waves move in the open, and leave the water behind the spit still" {
  set_time_limit(10m)
  tab = open_page(story: untouched)
  draw(tab)
  (open, sheltered) = (look_across(tab, 90, 96, 20.0), look(tab, 135.0, 49.0))
  wait(1s)
  draw(tab)
  later = look_across(tab, 90, 96, 20.0)
  expect List.filled_by(open.size, k => (open[k].g - later[k].g).abs()).any(change => change > 10)
  expect (look(tab, 135.0, 49.0).g - sheltered.g).abs() <= 5
}

test "the coast is drawn again after the GPU is lost" {
  set_time_limit(10m)
  tab = open_page(story: untouched)
  tab.lose_gpu(missing_for: 1s)
  wait(3s)
  draw(tab)
  expect look(tab, 96.0, 15.0).is_water() and look(tab, 84.0, 40.0).is_sand()
}

test "a browser without WebGPU is told so" {
  expect open_tab("/").is_visible("This page needs WebGPU.")
}

test "a wall is shown before it's built, is built by a click, and can be removed" {
  set_time_limit(10m)
  tab = open_page(story: untouched)
  point(tab, 100.0, 30.0)
  draw(tab)
  expect look(tab, 98.5, 28.0).is_white() and not look(tab, 100.0, 28.0).is_stone()

  click_map(tab, 100.0, 30.0)
  wait(1s)
  draw(tab)
  expect look(tab, 100.0, 28.0).is_stone() and look(tab, 100.0, 42.0).is_stone()

  tab.click("Remove")
  click_map(tab, 101.0, 30.0)
  draw(tab)
  expect look(tab, 100.0, 28.0).is_water() and look(tab, 100.0, 42.0).is_sand()
}

test "each of many walls is drawn, and the last one works as the first does" {
  set_time_limit(10m)
  tab = open_page(story: untouched)
  columns = [6.0, 12.0, 18.0, 24.0, 30.0, 84.0]
  for x in columns { click_map(tab, x, 30.0) }
  tab.click("Fast forward")
  wait(5s)
  draw(tab)
  expect columns.all(x => look_down(tab, x, 27, 30).count(seen => seen.is_stone()) > 10)
  expect tab.texts(css("li.loss h2")).has("Netherby")
}

test "a barrier is built along a drag" {
  set_time_limit(10m)
  tab = open_page(story: untouched)
  drag_with(tab, "Barrier", (80.0, 18.0), (110.0, 24.0))
  wait(1s)
  draw(tab)
  expect look_across(tab, 84, 86, 19.0).any(seen => seen.is_stone() and seen.r > 180)
  expect look_across(tab, 104, 106, 23.0).any(seen => seen.is_stone())
  expect look(tab, 105.0, 16.0).is_water()

  // The waves throw up spray on its seaward side.
  expect List
      .filled_by(100, k => look(tab, 85.0 + F64(k) / 5.0, 17.1 + F64(k) / 25.0))
      .count(seen => seen.is_white())
    > 10
}

test "a wall's gain and loss are shaded against the ghost shoreline, and the towns report them" {
  set_time_limit(10m)
  tab = open_page(story: untouched)
  expect tab.texts(css("li h2")) == ["Upton", "Middlewick", "Netherby", "Last Haven"]
  expect cards_in(tab) == ["0 m", "0 m", "0 m", "0 m"]
  expect tab.is_visible("Nobody has, so far.")

  click_map(tab, 42.0, 30.0)
  wait(25s)
  draw(tab)
  expect cards_in(tab) == ["+11 m", "−10 m", "0 m", "0 m"]
  expect tab.is_visible("Middlewick has lost 10 m of beach, and Upton has gained 11 m.")
  expect look_across(tab, 37, 40, 35.5).any(seen => seen.is_green())
  expect look_across(tab, 46, 49, 38.0).any(seen => seen.is_red())
  expect look_down(tab, 37.2, 36, 39).any(seen => seen.is_dark())

  tab.click("Ghost shoreline")
  draw(tab)
  expect not look_across(tab, 37, 40, 35.5).any(seen => seen.is_green())
  expect not look_across(tab, 46, 49, 38.0).any(seen => seen.is_red())
  expect not look_down(tab, 37.2, 36, 39).any(seen => seen.is_dark())
}

test "the dial and the slider both set the swell" {
  set_time_limit(10m)
  tab = open_tab("/")
  tab.resize(960, 600)
  expect tab.is_visible("Swell 32° from the west")
  click_at(tab, css("section > svg"), 30.0, -30.0)
  expect tab.is_visible("Swell 45° from the east") and tab.value("Swell direction") == "45"
  tab.type("Swell direction", "0")
  expect tab.is_visible("Swell straight onshore")
}

test "turning the swell round makes the same wall starve the other town" {
  set_time_limit(10m)
  tab = open_page(story: untouched)
  tab.type("Swell direction", "32")
  tab.click("Fast forward")
  click_map(tab, 42.0, 30.0)
  wait(5s)
  expect tab.is_visible("Year 2, fair")
  expect tab.texts(css("li.loss h2")) == ["Upton"]
    and tab.texts(css("li.gain h2")) == ["Middlewick"]
}

fn figures_after_starting_over(tab: BrowserTab) -> List<Text> {
  start_over(tab, "Upton builds a wall")
  wait(3.6s)
  tab.texts(css("dd, li strong, .swell, .date"))
}

test "starting over leaves nothing of the old works, trucks, swell or storm" {
  set_time_limit(10m)
  tab = open_page(story: untouched)
  fresh = figures_after_starting_over(tab)
  expect fresh.has("Swell 32° from the west") and fresh.has("Year 1, fair")

  tab.type("Swell direction", "45")
  tab.click("Call up a storm")
  click_map(tab, 84.0, 30.0)
  wait(1s)
  tab.click("Pink sand")
  click_map(tab, 70.0, 37.0)
  wait(100ms)
  expect tab.is_visible("Year 1, stormy")

  // No frame comes after these, so the old world never carries them out.
  tab.type("Swell direction", "20")
  click_map(tab, 100.0, 37.0)
  expect figures_after_starting_over(tab) == fresh
}

test "a storm darkens the beach and whitens the open sea, and a pause holds it" {
  set_time_limit(10m)
  tab = open_page(story: untouched)
  tab.click("Call up a storm")
  wait(3s)
  tab.click("Pause")
  wait(10s)
  draw(tab)
  expect tab.is_visible("Year 1, stormy")
  expect look(tab, 84.0, 40.0).r < 212
  expect look_across(tab, 44, 56, 14.5).any(seen => seen.r > 150)
}

test "the towns have homes, beach huts, a road and woods" {
  set_time_limit(10m)
  tab = open_page(story: untouched)
  draw(tab)
  middlewick = buildings.lay_out().filter(building => building.town == :middlewick)
  for building in middlewick {
    seen = look(tab, building.place.x - 0.2, building.place.y - 0.2)
    expect if building.use == :hut { not seen.is_sand() } else { not seen.is_green() }
  }

  road = streets.set_back(82, 0.3)
  expect look(tab, road.x, road.y).is_stone()
  trees = country.plant_trees().filter(tree => 0 < tree.place.x < 190 and tree.place.y < 100)
  expect trees[..20].all(tree => look(tab, tree.place.x, tree.place.y).r < 120)
}

test "trucks bring sand of each color to the shore, and the ledger's total doesn't change" {
  set_time_limit(10m)
  tab = open_page(story: untouched)
  expect tab.texts(css("dt"))
    == ["Beaches and land", "Offshore", "Past the ends", "In the quarry", "Total"]
  before = tab.texts(css("dd"))
  for (label, x) in [("Pink sand", 70.0), ("Violet sand", 82.0), ("Orange sand", 116.0)] {
    tab.click(label)
    click_map(tab, x, 37.0)
  }

  wait(400ms)
  draw(tab)
  expect look_across(tab, 76, 84, 43.0).any(seen => seen.r > 220 and seen.g > 160 and seen.b < 70)

  wait(2s)
  draw(tab)
  (pink, violet, orange) = (look(tab, 70.0, 37.0), look(tab, 82.0, 37.5), look(tab, 116.0, 39.8))
  expect pink.r > pink.b > pink.g + 20
  expect violet.b > violet.r > violet.g + 20
  expect orange.r > orange.g + 60 and orange.g > orange.b + 40

  after = tab.texts(css("dd"))
  expect before[3] == "1,080,000" and after[3] == "1,062,000"
  expect after[0] != before[0] and after[4] == before[4]
}

test "there are parasols, dinghies, yachts and gulls" {
  set_time_limit(10m)
  tab = open_page(story: untouched)
  draw(tab)
  props = Holiday(engine.start().snapshot()).props() + holiday.gulls(0.4)

  // Each has some white in it, and these are all well away from the surf.
  for shape in [Shape.parasol, :dinghy, :yacht, :gull] {
    spot = match shape {
      :parasol => vec2(100, 41)
      :dinghy => vec2(136, 49)
      else => vec2(100, 10)
    }

    nearest = props
      .filter(prop => prop.shape == shape)
      .map(prop => prop.place)
      .min_by(place => (place - spot).length())
    expect look_around(tab, nearest else panic("there's no {shape.name}"))
      .any(seen => seen.is_white())
  }
}

test "golden specks run along the surf" {
  set_time_limit(10m)
  tab = open_page(story: untouched)
  wait(3s)
  draw(tab)

  // A speck is about a pixel wide, so this looks at every row of a band.
  surf = List.filled_by(8, row => look_across(tab, 60, 80, 33.5 + F64(row) / 5.0))
  expect surf.any(row => row.any(seen => seen.r > 200 and seen.b < 130))
}

test "on a phone the map is turned, and a wall goes where it's tapped" {
  set_time_limit(10m)
  tab = open_page(story: untouched)
  tab.resize(390, 800)
  wait(200ms)
  (first, last) = (tab.bounding_box("Rock wall"), tab.bounding_box("Help"))
  expect first.x >= 0.0 and last.x + last.width <= 390.0

  click_at(tab, css("canvas"), 240.0, 200.0)
  wait(1s)
  draw(tab)
  expect look_at_pixel(tab, 240.0, 200.0).is_stone() and look_at_pixel(tab, 260.0, 300.0).is_water()
  expect look_at_pixel(tab, 137.0, 229.0).is_green()
}

test "keys choose a tool, pause, hide the ghost and open the help" {
  tab = open_tab("/")
  for key in ["3", "p", "g"] { tab.press(key) }
  expect tab.attribute("Pink sand", "aria-pressed") == "true"
  expect tab.attribute("Pause", "aria-pressed") == "true"
  expect not tab.is_checked("Ghost shoreline")

  tab.press("?")
  expect tab.is_visible("A beach is a slow river of sand")
  tab.click("Back to the beach")
  expect not tab.is_visible("A beach is a slow river of sand")
}

test "the arrow keys and Enter use a tool, and a use that does nothing says so" {
  set_time_limit(10m)
  tab = open_page(story: untouched)
  tab.focus(css("canvas"))
  for key in ["6", "right", "right", "enter", "1", "enter"] { tab.press(key) }
  wait(1s)
  draw(tab)
  expect tab.is_visible("There's no wall or barrier there.")
  expect look(tab, 102.0, 30.0).is_stone()
}

test "Middlewick's barriers cost Netherby its seafront homes" {
  set_time_limit(10m)
  tab = open_page(story: "Middlewick tries barriers")
  tab.click("Fast forward")
  tab.click("Ghost shoreline")  // Its red hatching could pass for a roof.
  wait(500ms)
  draw(tab)
  home = streets.set_back(101 - 5, 2.1)
  roof = look(tab, home.x, home.y - 0.3)
  expect look_around(tab, home).count(seen => seen.is_like(roof)) > 15
  expect tab.count(css("li small")) == 0

  wait(46s)
  draw(tab)
  expect tab.texts(css("li:has(small) h2")) == ["Netherby"]
  expect tab.has_text(css("li small"), "homes lost (ghost: 0)")
  expect look_around(tab, home).count(seen => seen.is_like(roof)) < 5
}

test "a second finger doesn't turn a tap into a drag" {
  set_time_limit(10m)
  tab = open_page(is_touch: true)
  for label in ["Pause", "Pink sand"] { tab.click(label) }
  tab.finger_down(css("canvas"), 350.0, 270.0)
  tab.finger_down(css("canvas"), 550.0, 270.0, finger: 2)
  tab.finger_move(css("canvas"), 351.0, 270.0)
  tab.finger_up()
  tab.finger_up(finger: 2)
  expect loads_tipped(tab) == 1
}

test "a right click on the dial leaves the swell alone" {
  set_time_limit(10m)
  tab = open_tab("/")
  tab.resize(960, 600)
  tab.right_click(css("section > svg"))
  expect tab.is_visible("Swell 32° from the west")
}

// One finger is put down, dragged and lifted. A second comes down after the first's step number
// `comes`, wanders after each step, and is lifted after the step number `goes`.
fn drag_with_stray_finger(
  tab: BrowserTab,
  target: Str,
  path: [(F64, F64); 2],
  stray: (F64, F64),
  comes: Int,
  goes: Int,
) {
  for step in 0..3 {
    match step {
      0 => tab.finger_down(target, path[0].0, path[0].1)
      1 => tab.finger_move(target, path[1].0, path[1].1)
      else => tab.finger_up()
    }

    if step == comes { tab.finger_down(target, stray.0, stray.1, finger: 2) }
    if comes <= step <= goes {
      tab.finger_move(target, stray.0 + F64(step + 1), stray.1, finger: 2)
    }

    if step == goes { tab.finger_up(finger: 2) }
  }
}

test "a drag on the map or the dial is its first finger's, whenever a second comes and goes" {
  set_time_limit(10m)
  (comes, goes) = each((0, 0), (0, 1), (0, 2), (1, 1), (1, 2))
  tab = open_page(is_touch: true)
  for label in ["Pause", "Pink sand"] { tab.click(label) }
  drag_with_stray_finger(
    tab,
    css("canvas"),
    [(350.0, 270.0), (395.0, 270.0)],
    (550.0, 270.0),
    comes,
    goes,
  )
  expect loads_tipped(tab) == 3

  drag_with_stray_finger(
    tab,
    css("section > svg"),
    [(0.0, -30.0), (30.0, -30.0)],
    (-30.0, -30.0),
    comes,
    goes,
  )
  expect tab.is_visible("Swell 45° from the east")
}

test "holding Enter sends one truck" {
  set_time_limit(10m)
  tab = open_page()
  for label in ["Pause", "Pink sand"] { tab.click(label) }
  tab.focus(css("canvas"))
  tab.press("left")
  hold(tab, "enter", 9)
  expect loads_tipped(tab) == 1
}

test "every shortcut does the same when it's held as when it's tapped" {
  key = each(keys.commands.map(command => command.keys.replace("mod", "ctrl")))
  (tapped, held) = (open_tab("/"), open_tab("/"))
  tapped.press(key)
  hold(held, key, 1)
  expect held.screen() == tapped.screen()
}

test "Shift and the arrow keys draw a slanting wall, as a drag does" {
  set_time_limit(10m)
  tab = open_page(story: untouched)
  tab.focus(css("canvas"))
  for _ in 0..4 {
    for key in ["shift+right", "shift+up"] { tab.press(key) }
  }

  tab.press("enter")
  wait(1s)
  draw(tab)
  expect look(tab, 99.0, 27.0).is_stone() and look(tab, 105.0, 21.0).is_stone()
  expect look(tab, 108.0, 28.0).is_water()
}

fn figures_after(tab: BrowserTab) -> List<Text> {
  fast_forward(tab, 2s)
  wait(300ms)
  tab.texts(css("dd, li strong, .date"))
}

// The keys start from (96, 30), and each takes the tool three cells.
test "with any tool, the keys can make the drag that a mouse makes" {
  set_time_limit(10m)
  tool = each(tools.Tool.all)
  tab = open_page(is_paused: true)
  var outcomes = List<List<Text>>()
  for uses_keys in [false, true] {
    start_over(tab, "Middlewick tries barriers")
    if uses_keys {
      tab.click(tool.label)
      tab.focus(css("canvas"))
      for key in ["left", "shift+left", "shift+left", "shift+up", "enter"] { tab.press(key) }
    } else {
      drag_with(tab, tool.label, (93.0, 30.0), (87.0, 27.0))
    }

    outcomes.push(figures_after(tab))
  }

  expect outcomes[1] == outcomes[0]
}

test "Help is within reach on a small tablet" {
  set_time_limit(10m)
  tab = open_blank_tab()
  tab.add_touch_screen()
  tab.visit("/")
  tab.resize(960, 600)
  help = tab.bounding_box("Help")
  expect help.x + help.width <= 960.0
}

test "every control is inside the window at any width, with a mouse or a finger" {
  set_time_limit(10m)
  tab = open_blank_tab()
  if each(false, true) { tab.add_touch_screen() }
  tab.visit("/")
  for width in 321..1300 by 20 {
    for height in [600, 900] {
      tab.resize(width, height)
      for box in tab.bounding_boxes(css("button, input")) {
        expect box.x >= 0.0 and box.x + box.width <= F64(width)
      }
    }
  }
}

fn has_surf_at_netherby(tab: BrowserTab) -> Bool {
  wait(800ms)
  draw(tab)
  [35.5, 36.5].any(y => look_across(tab, 100, 114, y).any(seen => seen.is_white()))
}

test "in a pause, the surf goes and comes back within a second of a barrier being built or removed" {
  set_time_limit(10m)
  tab = open_page()
  tab.click("Pause")
  expect has_surf_at_netherby(tab)
  figures = tab.texts(css("dd, li, .date"))

  drag_with(tab, "Barrier", (81.0, 23.0), (121.0, 23.0))
  expect not has_surf_at_netherby(tab)
  expect tab.texts(css("dd, li, .date")) == figures

  tab.click("Remove")
  click_map(tab, 101.0, 23.0)
  expect has_surf_at_netherby(tab)
  expect tab.texts(css("dd, li, .date")) == figures
}

test "Last Haven's card leaves its homes in view on the opening page" {
  set_time_limit(10m)
  tab = open_page()
  card = tab.bounding_boxes(css("li"))[3]
  expect not patch_under(card, tab.bounding_box(css("canvas"))).hides_a_building()
}

// No story costs every town homes. So Netherby's card shows how a card grows, and the rest, which
// are of the same size, are each tried with that much more.
test "at five sizes, the cards and the tools leave the coast in view, whoever has lost homes" {
  set_time_limit(10m)
  tab = open_page(story: "Middlewick tries barriers", is_paused: true, is_touch: each(false, true))
  var first_day = List<List<BoundingBox>>()
  for size in sizes {
    fit(tab, size)
    first_day.push(tab.bounding_boxes(css("li")))
  }

  fast_forward(tab, 40.5s)
  wait(300ms)
  expect cards_in(tab) == ["+35 m", "+32 m", "−58 m", "−5 m"]
  expect tab.texts(css("li small")) == ["6 homes lost (ghost: 0)"]

  var faults = List<Text>()
  for k, size in sizes {
    fit(tab, size)
    (plain, cards) = (first_day[k], tab.bounding_boxes(css("li")))
    rise = plain[2].y - cards[2].y
    grown = plain.map(card => BoundingBox { ..card, y: card.y - rise, height: cards[2].height })
    var found = List<Text>()
    if cards != [plain[0], plain[1], grown[2], plain[3]] { found.push("a card has moved") }
    if plain.any(card => (card.width, card.height) != (plain[2].width, plain[2].height)) {
      found.push("the cards differ in size")
    }

    if tab.overflows_horizontally(css("li")) { found.push("a card's words don't fit") }
    for tool in ["Rock wall", "Barrier", "Pink sand", "Remove"] {
      tab.click(tool)
      for boxes in [plain, cards, grown] { found.append(layout_faults(tab, boxes)) }
    }

    for fault in Set.of(found) { faults.push("at {size.0}x{size.1} {fault}") }
  }

  expect faults.join(", ") == ""
}

const key_labels: List<Text> = ["without your works", "gained", "lost"]

fn sand_in_help(tab: BrowserTab) -> List<Int> {
  tab.click("Help")
  expect key_labels.all(label => tab.count(css("dialog span", text: label)) == 1)
  shown = tab.texts(css("dialog .sand dd"))
  tab.click("Back to the beach")
  shown.map(figure => number_in(figure))
}

test "on a phone, Help has the ghost's key and the sand's figures, which follow a truck" {
  set_time_limit(10m)
  tab = open_page(is_touch: true)
  fit(tab, (390, 800))
  for label in ["Pause", "Pink sand"] { tab.click(label) }
  start_over(tab, untouched)
  expect sand_in_help(tab)[3..] == [1_080_000, 14_546_079]

  map = tab.bounding_box(css("canvas"))
  beach = Framing(F32(map.width), F32(map.height)).spot_of(vec2(63, 37))
  tab.finger_down(css("canvas"), map.width * beach.x, map.height * beach.y)
  tab.finger_up()
  wait(3s)
  after = sand_in_help(tab)
  expect after[3..] == [1_074_000, 14_546_079] and after[..4].sum() == after[4]
}

// These are on each side of every width and height at which the page leaves something out.
test "in any window, Help has the key and the sand's figures just as a large page shows them" {
  set_time_limit(10m)
  tab = open_page()
  tab.click("Pause")
  wait(300ms)
  shown = tab.texts(css(".key span, section :is(h2, dt, dd)"))
  expect shown.size == 14
  tab.click("Help")
  for width in [320, 760, 761, 940, 941] {
    for height in [390, 500, 501, 1000] {
      fit(tab, (width, height))
      expect tab.texts(css("dialog :is(.key span, .sand :is(h2, dt, dd))")) == shown
      expect not tab.overflows_horizontally(css("dialog"))
    }
  }
}

// ## The inquiry

test "the opening page's inquiry has Upton's wall, and starting over forgets it" {
  set_time_limit(10m)
  tab = load_page()
  tab.click("Who took it?")
  wait_for_answers(tab)
  expect tab.texts(css("dialog thead th"))
    == ["Suspect", "Upton", "Middlewick", "Netherby", "Last Haven"]
  expect table_in(tab)
    == ["Upton's wall | +5 | −3 | 0 | 0", "Together | 0 | 0 | 0 | 0", "In all | +5 | −3 | 0 | 0"]
  expect tab.texts(css(".answers p")) == [
    "Nobody took Upton's beach.", "Upton's wall took 3 m from Middlewick.",
    "Nobody took Netherby's beach.", "Nobody took Last Haven's beach.",
  ]

  tab.click("Close")
  tab.click("Pause")
  start_over(tab, untouched)
  for tool in ["Barrier", "Remove"] { click_with(tab, tool, 60.0, 25.0) }

  tab.press("w")
  wait(200ms)
  expect tab.is_visible("There are no suspects yet.") and tab.count(css("dialog table")) == 0
  expect not tab.is_visible("There's no wall or barrier there.")
}

test "a truck waits while the inquiry is open, and its sand is a suspect once it's tipped" {
  set_time_limit(10m)
  tab = open_page(story: untouched)
  click_with(tab, "Pink sand", 70.0, 37.0)
  tab.press("w")
  wait(10s)
  expect tab.is_visible("There are no suspects yet.") and loads_tipped(tab) == 0

  tab.press("escape")
  expect loads_tipped(tab) == 1
  tab.press("w")
  wait_for_answers(tab)
  [sand, together, in_all] = table_in(tab) else panic("there's one suspect")
  expect sand == in_all.replace("In all", "Pink sand") and sand != "Pink sand | 0 | 0 | 0 | 0"
  expect together == "Together | 0 | 0 | 0 | 0"
}

fn is_marked_at(tab: BrowserTab, x: F32, y: F32) -> Bool {
  look_around(tab, vec2(x, y)).count(seen => seen.is_mark()) > 12
}

fn has_red_hatching_at_last_haven(tab: BrowserTab) -> Bool {
  look_across(tab, 126, 134, 51.0).any(seen => seen.is_red())
}

// About half of a hatched row is green. A parasol can account for a few pixels.
fn has_green_hatching_at_upton(tab: BrowserTab) -> Bool {
  look_across(tab, 30, 40, 35.0).count(seen => seen.is_green()) > 10
}

fn has_dashes_on_uptons_shore(tab: BrowserTab) -> Bool {
  [24.0, 24.5, 25.0, 25.5, 26.0].any(x => look_down(tab, x, 30, 34).any(seen => seen.is_dark()))
}

test "a rerun stands in for the ghost, even one that's switched off, until the inquiry is closed" {
  set_time_limit(20m)
  tab = open_page(is_paused: true)
  tab.click("Ghost shoreline")
  start_over(tab, "Three towns build walls")
  fast_forward(tab, 40.5s)  // That's day 3,645, where the figures are the same as on day 3,650.
  tab.click("Who took it?")
  wait_for_answers(tab)
  table = table_in(tab)
  expect table == [
    "Upton's wall | +52 | −61 | 0 | 0",
    "Middlewick's wall | 0 | +54 saved 3 homes | −52 | 0",
    "Netherby's wall | 0 | 0 | +55 saved 4 homes | −29",
    "Together | +5 | +18 | −8 | −8",
    "In all | +57 | +11 | −5 | −37",
  ]

  tab.click("Netherby's wall")
  draw(tab)
  expect tab.is_visible("Ghost: without Netherby's wall") and tab.count(css("dialog")) == 0
  expect cards_in(tab) == ["0 m", "0 m", "+55 m", "−29 m"]
  expect tab.texts(css("li small")) == ["0 homes lost (ghost: 4)"] and tab.count(css("li svg")) == 0
  expect tab.is_visible("Last Haven has lost 29 m of beach, and Netherby has gained 55 m.")
  expect is_marked_at(tab, 122.2, 30) and not is_marked_at(tab, 86.2, 30)
  expect has_red_hatching_at_last_haven(tab)
  expect look_across(tab, 114, 117, 38.0).any(seen => seen.is_green())

  // At Upton the dashes are on today's shore, and the beach behind them isn't hatched.
  expect has_dashes_on_uptons_shore(tab)
  expect not has_green_hatching_at_upton(tab)

  // No time passes here, so nothing can have been worked out again.
  tab.click("Back")
  expect table_in(tab) == table and tab.is_focused("Netherby's wall")

  tab.click("Close")
  draw(tab)
  expect cards_in(tab) == ["+57 m", "+11 m", "−5 m", "−37 m"]
  expect tab.count(css("li svg")) == 4 and not tab.is_checked("Ghost shoreline")
  expect not is_marked_at(tab, 122.2, 30) and not has_red_hatching_at_last_haven(tab)

  tab.click("Ghost shoreline")
  draw(tab)
  expect has_green_hatching_at_upton(tab)
  expect not has_dashes_on_uptons_shore(tab)
}

test "a removed wall's place is marked, and so is each spot where a suspect's sand was tipped" {
  set_time_limit(10m)
  tab = open_page()
  for (tool, x) in [
    ("Remove", 42.0), ("Violet sand", 82.0), ("Pink sand", 70.0), ("Pink sand", 100.0),
  ] {
    tab.click(tool)
    click_map(tab, x, 37.0)
  }

  expect loads_tipped(tab) == 3
  tab.press("w")
  wait_for_answers(tab)
  expect tab.texts(css("dialog tbody tr > :first-child"))
    == ["Upton's wall removed", "Pink sand", "Violet sand", "Together", "In all"]

  var marked = List<List<Bool>>()
  for suspect in ["Upton's wall", "Pink sand"] {
    tab.click(suspect)
    draw(tab)
    marked.push(
      [44, 70, 82, 100].map(
        x => look_down(tab, F64(x) + 0.2, 31, 43).count(seen => seen.is_mark()) > 3
      )
    )
    tab.click("Back")
  }

  expect marked == [[true, false, false, false], [false, true, false, true]]
}

fn choices_in(tab: BrowserTab) -> List<Text?> {
  ["Rock wall", "Pause", "Play", "Fast forward"].map(label => tab.attribute(label, "aria-pressed"))
    + [if tab.is_checked("Ghost shoreline") { "ghost" } else { none }]
}

test "while a rerun is on the map, the waves roll but no tool, key or weather control does anything" {
  set_time_limit(10m)
  tab = open_page()
  tab.click("Pause")
  wait(300ms)
  (figures, choices) = (tab.texts(css("dd, li, .date, .swell")), choices_in(tab))
  choose_on_opening_page(tab)
  for label in tools.Tool.all.map(tool => Text(tool.label))
      + ["Pause", "Play", "Fast forward", "Call up a storm", "Swell direction", "Ghost shoreline"] {
    expect tab.is_disabled(label)
  }

  click_map(tab, 100.0, 30.0)
  click_at(tab, css("section > svg"), 30.0, -30.0)
  tab.focus(css("canvas"))
  for key in ["left", "enter", "3", "s", "g", "f"] { tab.press(key) }
  draw(tab)
  open_sea = look_across(tab, 110, 116, 20.0)
  expect not look(tab, 91.5, 28.0).is_white()
  wait(1s)
  draw(tab)
  expect look_across(tab, 110, 116, 20.0) != open_sea

  tab.press("escape")
  wait(500ms)
  expect tab.texts(css("dd, li, .date, .swell")) == figures and choices_in(tab) == choices
  tab.press("w")
  wait_for_answers(tab)
  expect table_in(tab).size == 3
}

test "asking in the middle of a drag builds nothing" {
  set_time_limit(10m)
  tab = open_page(story: untouched)
  point(tab, 80.0, 40.0)
  tab.pointer_down()
  point(tab, 80.0, 20.0)
  tab.press("w")
  tab.press("escape")
  tab.pointer_up()
  wait(500ms)
  tab.press("w")
  wait(200ms)
  expect tab.is_visible("There are no suspects yet.")
}

test "Escape closes Help or a menu before the strip, and starting over ends the inquiry" {
  set_time_limit(10m)
  tab = open_page()
  choose_on_opening_page(tab)
  for label in ["Help", "Start over"] {
    tab.click(label)
    tab.press("escape")
    expect tab.is_visible("Ghost: without Upton's wall")
  }

  start_over(tab, untouched)
  expect tab.count(css("dialog, .strip")) == 0 and tab.is_enabled("Rock wall")
  expect cards_in(tab) == ["0 m", "0 m", "0 m", "0 m"]
}

// A frame of "Fast forward" is nine days here, and the last is made to be five.
test "asking twice in the middle of ten years leaves them just as they would have been" {
  set_time_limit(20m)
  tab = open_page(story: "Middlewick tries barriers", is_paused: true)
  tab.click("Fast forward")
  wait(11.1s)
  tab.press("w")
  expect becomes_true(200ms, () => tab.is_visible("0 of 3 reruns done"))
  expect tab.count(css("progress")) == 1 and tab.is_disabled("Middlewick's barrier")
  expect table_in(tab)[3] == "Together | … | … | … | …"
  tab.press("escape")
  expect tab.attribute("Fast forward", "aria-pressed") == "true" and tab.count(css("dialog")) == 0

  wait(1s)
  tab.press("w")
  wait_for_answers(tab)
  tab.click("Middlewick's barrier 2")
  click_map(tab, 100.0, 30.0)
  tab.press("s")
  wait(2s)
  tab.click("Close")
  wait(28.4s)
  tab.click("Pause")
  tab.set_frame_rate(17)
  wait(1s)
  fast_forward(tab, 1s / 17)
  wait(500ms)

  // world.tests has these ten years' beaches as 7,018,145,543 grains.
  expect tab.texts(css("dd"))[0] == "3,509,072"
  expect cards_in(tab) == ["+35 m", "+32 m", "−58 m", "−5 m"]
  expect tab.texts(css("li small")) == ["6 homes lost (ghost: 0)"]
}

// This suspect has the longest name in any story, and its rerun gives two cards a toll.
test "at five sizes, the table fits, and the strip hides no building, shore, card or control" {
  set_time_limit(20m)
  is_touch = each(false, true)
  tab = open_page(story: "Middlewick tries barriers", is_paused: true, is_touch: is_touch)
  fast_forward(tab, 40.5s)
  press_on(tab, "Who took it?", is_touch)
  wait_for_answers(tab)

  var faults = List<Text>()
  for size in sizes {
    fit(tab, size)
    window = window_of(size)
    var found = List<Text>()
    if not tab.bounding_boxes(css("dialog, dialog > *")).all(box => is_within(box, window)) {
      found.push("the inquiry is cut off")
    }

    if tab.overflows_horizontally(css("dialog :is(.entries, th, td)")) {
      found.push("the table's words don't fit")
    }

    press_on(tab, "Middlewick's barrier 3", is_touch)
    expect tab.texts(css("li:has(small) h2")) == ["Middlewick", "Netherby"]
    strip = tab.bounding_box(css(".strip"))
    if not is_within(strip, window) { found.push("the strip is cut off") }
    if tab.bounding_boxes(css(".tools, header, section")).any(panel => strip.overlaps(panel)) {
      found.push("the strip meets a panel")
    }

    found.append(layout_faults(tab, tab.bounding_boxes(css("li"))))
    for fault in found { faults.push("at {size.0}x{size.1} {fault}") }
    press_on(tab, "Back", is_touch)
  }

  expect faults.join(", ") == ""
}

test "the keyboard reaches the last of many suspects, and comes back to it" {
  set_time_limit(10m)
  tab = open_page(story: untouched, is_paused: true)
  for k in 0..60 { click_map(tab, 3.0 + F64(k) * 2.0, 30.0) }
  wait(200ms)
  tab.press("w")
  wait_for_answers(tab)
  last = "Netherby's wall 19"
  expect table_in(tab).size == 62

  // The first two stops are "Close" and the box that scrolls.
  for _ in 0..62 { tab.press("tab") }
  expect tab.is_focused(last)
  tab.press("enter")
  expect tab.is_visible("Ghost: without {last}") and tab.is_focused("Back")
  tab.press("enter")
  wait(300ms)
  expect tab.is_focused(last)
  expect is_within(tab.bounding_box(last), tab.bounding_box(css(".entries")))
  tab.press("escape")
  tab.press("3")
  expect tab.attribute("Pink sand", "aria-pressed") == "true"
}

test "Help explains the inquiry, and lists its key" {
  tab = open_tab("/")
  tab.press("?")
  expect tab.has_text(css("dialog"), "“Who took it?” opens an inquiry.")
  expect tab.has_text(css("dl.shortcuts"), "Who took it?") and tab.texts(css("kbd kbd")).has("W")
}

// The figures are those that the same reruns give one at a time, without a page.
test "workers that share out many suspects each fill the right row, even behind the strip" {
  set_time_limit(10m)
  tab = open_page(story: untouched, is_paused: true)
  for x in [12, 30, 42, 56, 72, 84, 100, 114, 126] { click_map(tab, F64(x), 30.0) }
  tab.click("Fast forward")
  wait(4s)
  tab.press("w")
  expect becomes_true(1s, () => tab.count(css("tbody button:enabled")) > 0)
  tab.click("Upton's wall")
  wait(1s)
  expect cards_in(tab) == ["−1 m", "0 m", "0 m", "0 m"]

  tab.press("w")
  expect table_in(tab) == [
    "Upton's wall | −1 | 0 | 0 | 0",
    "Upton's wall 2 | +1 | 0 | 0 | 0",
    "Upton's wall 3 | +2 | −1 | 0 | 0",
    "Middlewick's wall | 0 | +1 | 0 | 0",
    "Middlewick's wall 2 | 0 | 0 | 0 | 0",
    "Middlewick's wall 3 | 0 | +3 | −3 | 0",
    "Netherby's wall | 0 | 0 | 0 | 0",
    "Netherby's wall 2 | 0 | 0 | 0 | 0",
    "Netherby's wall 3 | 0 | 0 | +3 | −2",
    "Together | +3 | +1 | +2 | −2",
    "In all | +5 | +4 | +2 | −4",
  ]

  // A press anywhere on a row chooses it.
  tab.point_at(css("tbody tr:nth-child(3)"), 600.0, 10.0)
  wait(600ms)
  tab.pointer_down()
  tab.pointer_up()
  expect tab.is_visible("Ghost: without Upton's wall 3")
}

// ## Undo

test "the opening page has nothing to undo, even after the dial and a storm" {
  set_time_limit(10m)
  tab = open_page(is_paused: true)
  expect tab.is_disabled("Undo")
  undo_by(tab, "z")
  tab.type("Swell direction", "20")
  tab.click("Call up a storm")
  wait(300ms)
  expect tab.is_disabled("Undo")
  undo_by(tab, "z")
  draw(tab)
  expect look(tab, 42.0, 24.0).is_stone() and notices_in(tab).is_empty()
  expect tab.is_visible("Swell 20° from the east") and tab.is_visible("Year 1, stormy")
}

test "Upton's wall is put back as the same suspect, and an inquiry holds the button and the keys" {
  set_time_limit(10m)
  tab = open_page(is_paused: true)
  click_with(tab, "Remove", 42.0, 30.0)
  choose_on_opening_page(tab)
  expect tab.is_disabled("Undo")
  for key in ["z", "ctrl+z"] { undo_by(tab, key) }
  tab.click("Close")
  draw(tab)
  expect look(tab, 42.0, 24.0).is_water() and notices_in(tab).is_empty()

  tab.click("Undo")
  wait(1s)
  draw(tab)
  expect look(tab, 42.0, 24.0).is_stone() and tab.is_disabled("Undo")
  expect notices_in(tab) == ["Undone: the wall is put back."]

  // The focus was on the button when it was dimmed, and the keys are still heard.
  tab.press("w")
  wait_for_answers(tab)
  expect table_in(tab)
    == ["Upton's wall | +5 | −3 | 0 | 0", "Together | 0 | 0 | 0 | 0", "In all | +5 | −3 | 0 | 0"]
}

test "Z, Ctrl+Z and Cmd+Z each undo one step, even if held, and starting over leaves none" {
  set_time_limit(10m)
  tab = open_page(story: untouched, is_paused: true)
  for (tool, x) in [("Rock wall", 42.0), ("Barrier", 100.0), ("Remove", 42.0)] {
    click_with(tab, tool, x, 28.0)
  }

  hold(tab, "z", 3)
  wait(300ms)
  expect notices_in(tab) == ["Undone: the wall is put back."]
  undo_by(tab, "ctrl+z")
  expect notices_in(tab) == ["Undone: the barrier is taken away."]
  undo_by(tab, "meta+z")
  expect notices_in(tab) == ["Undone: the wall is taken away."]

  draw(tab)
  expect look(tab, 42.0, 28.0).is_water() and look(tab, 100.0, 28.0).is_water()
  expect tab.is_disabled("Undo")

  click_with(tab, "Rock wall", 60.0, 28.0)
  expect tab.is_enabled("Undo")
  start_over(tab, "Three towns build walls")
  expect tab.is_disabled("Undo")
}

test "undoing a stray drag of sand brings back the quarry's figure, the card and the beach" {
  set_time_limit(10m)
  tab = open_page(story: untouched, is_paused: true)
  figures = tab.texts(css("dd, li, .date"))
  drag_with(tab, "Violet sand", (104.0, 38.0), (124.0, 38.0))
  expect loads_tipped(tab) == 6 and cards_in(tab)[2] == "+17 m"
  draw(tab)
  expect has_violet_at_netherby(tab)

  tab.click("Undo")
  expect loads_tipped(tab) == 0 and tab.texts(css("dd, li, .date")) == figures
  draw(tab)
  expect not has_violet_at_netherby(tab)
}

fn has_violet_at_netherby(tab: BrowserTab) -> Bool {
  look_across(tab, 104, 124, 38.0).count(seen => seen.b > seen.r > seen.g + 20) > 10
}

test "Help explains undo, and lists its keys" {
  tab = open_tab("/")
  tab.press("?")
  expect tab.has_text(css("dialog"), "“Undo” takes back your latest click or drag")
  expect tab.has_text(css("dialog"), "Sand can only be taken back for 180 days")
  expect tab.has_text(css("dl.shortcuts"), "Undo")
  expect tab.texts(css("kbd kbd")).count(key => key == "Z") == 2
}

test "at five sizes, a mouse, a finger or Enter can press Undo, and no notice gets in the way" {
  set_time_limit(10m)
  is_touch = each(false, true)
  tab = open_page(story: untouched, is_paused: true, is_touch: is_touch)
  for k in 0..15 { click_map(tab, 5.0 + F64(k) * 8.0, 30.0) }
  for size in sizes {
    fit(tab, size)
    for _ in 0..2 { press_on(tab, "Undo", is_touch) }
    tab.press_in("Undo", "enter")
    wait(600ms)
    expect notices_in(tab) == ["Undone: the wall is taken away."]

    (button, notices) = (tab.bounding_box("Undo"), tab.bounding_boxes(css(".notice")))
    window = window_of(size)
    expect is_within(button, window) and min(button.width, button.height) >= 24.0
    expect notices.all(notice => is_within(notice, window) and not notice.overlaps(button))
  }

  expect tab.is_disabled("Undo")
}

// ## The sea past the map's ends

// This window is 256 cells by 88, at five pixels to a cell, so it shows 32 past each end.
fn wide_pixel(x: F64, y: F64) -> (F64, F64) { ((x + 32.0) * 5.0, (y + 1.0) * 5.0) }

// How much the waves change the water's brightness at each place, as one of them goes by.
fn swell_seen_at(tab: BrowserTab, places: [(F64, F64)]) -> List<Int> {
  var greens = places.map(_ => List<Int>())
  for _ in 0..6 {
    wait(200ms)
    draw(tab)
    for k, (x, y) in places {
      (across, down) = wide_pixel(x, y)
      greens[k].push(look_at_pixel(tab, across, down).g)
    }
  }

  greens.map(seen => (seen.max() else 0) - (seen.min() else 0))
}

test "a wide window shows waves getting round a wall at an end of the map, and its shadow beyond" {
  set_time_limit(10m)
  tab = open_page(story: untouched, is_paused: true)
  fit(tab, (1280, 440))
  for (from, to) in [(0.0, 30.0), (162.0, 192.0)] {
    drag_pixels(tab, wide_pixel(from, 22.0), wide_pixel(to, 22.0))
  }

  wait(1s)
  [west, east, shadow] = swell_seen_at(tab, [(-8.0, 22.0), (210.0, 22.0), (193.0, 29.0)])
    else panic("there are three places")
  expect min(west, east) > 10 and shadow < min(west, east)
}

// ## Notices

// All that's wrong with the notices that are now shown.
fn notice_faults(tab: BrowserTab, size: (Int, Int)) -> List<Text> {
  window = window_of(size)
  others = tab.bounding_boxes(css("li, .strip, .tools, header, section"))
  notices = tab.bounding_boxes(css(".notice"))
  var faults = List<Text>()
  if notices.size != 1 { faults.push("there are {notices.size} notices") }
  for notice in notices {
    patch = patch_under(notice, tab.bounding_box(css("canvas")))
    for (is_wrong, fault) in [
      (not is_within(notice, window) or tab.overflows_horizontally(css(".notice")), "isn't whole"),
      (patch.hides_a_building() or patch.hides_the_shore(), "hides the coast"),
      (others.any(other => notice.overlaps(other)), "covers a card or a control"),
    ] {
      if is_wrong { faults.push("a notice {fault}") }
    }
  }

  faults.map(fault => "at {size.0}x{size.1} {fault}")
}

test "at five sizes, three quick undos show one notice, which covers nothing" {
  set_time_limit(10m)
  tab = open_page(story: untouched, is_paused: true)
  tab.click("Barrier")
  for k in 0..15 { click_map(tab, 10.0 + F64(k) * 8.0, 25.0) }
  var faults = List<Text>()
  for size in sizes {
    fit(tab, size)
    for _ in 0..3 { undo_by(tab, "z") }
    expect notices_in(tab).last() == "Undone: the barrier is taken away."
    faults.append(notice_faults(tab, size))
  }

  expect faults.join(", ") == ""
}

fn expect_clear_notice(tab: BrowserTab, text: Str) {
  expect becomes_true(4s, () => notices_in(tab).last() == text)
  for size in sizes {
    fit(tab, size)
    expect notice_faults(tab, size).join(", ") == ""
  }

  fit(tab, (960, 600))
}

test "at five sizes, with a mouse or a finger, each of the longer notices covers nothing" {
  set_time_limit(10m)
  tab = open_page(story: untouched, is_paused: true, is_touch: each(false, true))
  drag_with(tab, "Rock wall", (48.0, 34.0), (92.0, 34.0))
  for _ in 0..4 { click_with(tab, "Orange sand", 70.0, 36.0) }
  expect_clear_notice(
    tab,
    "A truck had no room to tip all its sand, so the rest goes back to the quarry.",
  )

  fast_forward(tab, 2.5s)
  tab.click("Undo")
  expect_clear_notice(tab, "The orange sand has been on the coast too long to take back.")

  drag_with(tab, "Rock wall", (76.0, 16.0), (120.0, 16.0))
  click_with(tab, "Orange sand", 98.0, 14.0)
  expect_clear_notice(tab, "No truck goes there, since a wall cuts it off from the shore.")
}

test "the latest notice has the hint's place for five seconds, and is heard in Help too" {
  set_time_limit(10m)
  tab = open_page(is_paused: true)
  for _ in 0..2 {
    click_with(tab, "Remove", 100.0, 20.0)
    wait(4s)
    expect notices_in(tab) == ["There's no wall or barrier there."] and tab.count(css(".hint")) == 0
  }

  tab.click("Help")
  expect tab.texts(css("dialog [role=status]")) == ["There's no wall or barrier there."]
  tab.click("Back to the beach")
  wait(1.1s)
  expect notices_in(tab).is_empty() and tab.count(css(".hint")) == 1
}

test "a notice makes way for the inquiry's strip" {
  set_time_limit(10m)
  tab = open_page(is_paused: true)
  click_with(tab, "Remove", 100.0, 20.0)
  choose_on_opening_page(tab)
  expect notices_in(tab).is_empty()
  tab.click("Close")
  expect notices_in(tab) == ["There's no wall or barrier there."]
}
