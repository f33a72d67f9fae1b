// What fits in the window, and what the cards and the panels leave in view.
import test_tabs { BoundingBox, css, open_blank_tab, wait }
import ./boxes { fit, is_within, layout_faults, patch_under, sizes, window_of }
import ./pixels { draw, look_at_pixel }
import ./steps {
  cards_in, click_at, click_map, fast_forward, notices_in, open_page, press_on, untouched,
  wait_for_answers,
}

with test_tabs

test "on a phone the map is turned, and a wall goes where it's tapped" {
  set_time_limit(10m)
  tab = open_page(story: untouched)
  tab.resize(390, 800)
  wait(200ms)
  (first, last) = (tab.bounding_box("Rock wall"), tab.bounding_box("Help"))
  expect first.x >= 0.0 and last.x + last.width <= 390.0

  click_at(tab, css("canvas"), 240.0, 200.0)
  wait(1s)
  draw(tab)
  expect look_at_pixel(tab, 240.0, 200.0).is_stone() and look_at_pixel(tab, 260.0, 300.0).is_water()
  expect look_at_pixel(tab, 137.0, 229.0).is_green()
}

test "Help is within reach on a small tablet" {
  set_time_limit(10m)
  tab = open_blank_tab()
  tab.add_touch_screen()
  tab.visit("/")
  tab.resize(960, 600)
  help = tab.bounding_box("Help")
  expect help.x + help.width <= 960.0
}

test "every control is inside the window at any width, with a mouse or a finger" {
  set_time_limit(10m)
  tab = open_blank_tab()
  if each(false, true) { tab.add_touch_screen() }
  tab.visit("/")
  for width in 321..1300 by 20 {
    for height in [600, 900] {
      tab.resize(width, height)
      for box in tab.bounding_boxes(css("button, input")) {
        expect box.x >= 0.0 and box.x + box.width <= F64(width)
      }
    }
  }
}

test "Last Haven's card leaves its homes in view on the opening page" {
  set_time_limit(10m)
  tab = open_page()
  card = tab.bounding_boxes(css("li"))[3]
  expect not patch_under(card, tab.bounding_box(css("canvas"))).hides_a_building()
}

// No story costs every town homes. So Netherby's card shows how a card grows, and the rest, which
// are of the same size, are each tried with that much more.
test "at five sizes, the cards and the tools leave the coast in view, whoever has lost homes" {
  set_time_limit(10m)
  tab = open_page(story: "Middlewick tries barriers", is_paused: true, is_touch: each(false, true))
  var first_day = List<List<BoundingBox>>()
  for size in sizes {
    fit(tab, size)
    first_day.push(tab.bounding_boxes(css("li")))
  }

  fast_forward(tab, 40.5s)
  wait(300ms)
  expect cards_in(tab) == ["+35 m", "+32 m", "−58 m", "−5 m"]
  expect tab.texts(css("li small")) == ["6 homes lost (ghost: 0)"]

  var faults = List<Text>()
  for k, size in sizes {
    fit(tab, size)
    (plain, cards) = (first_day[k], tab.bounding_boxes(css("li")))
    rise = plain[2].y - cards[2].y
    grown = plain.map(card => BoundingBox { ..card, y: card.y - rise, height: cards[2].height })
    var found = List<Text>()
    if cards != [plain[0], plain[1], grown[2], plain[3]] { found.push("a card has moved") }
    if plain.any(card => (card.width, card.height) != (plain[2].width, plain[2].height)) {
      found.push("the cards differ in size")
    }

    if tab.overflows_horizontally(css("li")) { found.push("a card's words don't fit") }
    for tool in ["Rock wall", "Barrier", "Pink sand", "Remove"] {
      tab.click(tool)
      for boxes in [plain, cards, grown] { found.append(layout_faults(tab, boxes)) }
    }

    for fault in Set.of(found) { faults.push("at {size.0}x{size.1} {fault}") }
  }

  expect faults.join(", ") == ""
}

// This suspect has the longest name in any story, and its rerun gives two cards a toll.
test "at five sizes, the table fits, and the strip hides no building, shore, card or control" {
  set_time_limit(20m)
  is_touch = each(false, true)
  tab = open_page(story: "Middlewick tries barriers", is_paused: true, is_touch: is_touch)
  fast_forward(tab, 40.5s)
  press_on(tab, "Who took it?", is_touch)
  wait_for_answers(tab)

  var faults = List<Text>()
  for size in sizes {
    fit(tab, size)
    window = window_of(size)
    var found = List<Text>()
    if not tab.bounding_boxes(css("dialog, dialog > *")).all(box => is_within(box, window)) {
      found.push("the inquiry is cut off")
    }

    if tab.overflows_horizontally(css("dialog :is(.entries, th, td)")) {
      found.push("the table's words don't fit")
    }

    press_on(tab, "Middlewick's barrier 3", is_touch)
    expect tab.texts(css("li:has(small) h2")) == ["Middlewick", "Netherby"]
    strip = tab.bounding_box(css(".strip"))
    if not is_within(strip, window) { found.push("the strip is cut off") }
    if tab.bounding_boxes(css(".tools, header, section")).any(panel => strip.overlaps(panel)) {
      found.push("the strip meets a panel")
    }

    found.append(layout_faults(tab, tab.bounding_boxes(css("li"))))
    for fault in found { faults.push("at {size.0}x{size.1} {fault}") }
    press_on(tab, "Back", is_touch)
  }

  expect faults.join(", ") == ""
}

test "at five sizes, a mouse, a finger or Enter can press Undo, and no notice gets in the way" {
  set_time_limit(10m)
  is_touch = each(false, true)
  tab = open_page(story: untouched, is_paused: true, is_touch: is_touch)
  for k in 0..15 { click_map(tab, 5.0 + F64(k) * 8.0, 30.0) }
  for size in sizes {
    fit(tab, size)
    for _ in 0..2 { press_on(tab, "Undo", is_touch) }
    tab.press_in("Undo", "enter")
    wait(600ms)
    expect notices_in(tab) == ["Undone: the wall is taken away."]

    (button, notices) = (tab.bounding_box("Undo"), tab.bounding_boxes(css(".notice")))
    window = window_of(size)
    expect is_within(button, window) and min(button.width, button.height) >= 24.0
    expect notices.all(notice => is_within(notice, window) and not notice.overlaps(button))
  }

  expect tab.is_disabled("Undo")
}
