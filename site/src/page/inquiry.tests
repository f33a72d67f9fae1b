// The inquiry on the page: its table, a rerun on the map, and what waits while it's open.
import shading { vec2 }
import test_tabs { BrowserTab, becomes_true, css, wait }
import ../tools
import ./boxes { is_within }
import ./pixels { draw, look, look_across, look_around, look_down }
import ./steps {
  cards_in, choose_on_opening_page, click_at, click_map, click_with, fast_forward, load_page,
  loads_tipped, open_page, point, start_over, table_in, untouched, wait_for_answers,
}

with test_tabs

// ## The table

test "the opening page's inquiry has Upton's wall, and starting over forgets it" {
  set_time_limit(10m)
  tab = load_page()
  tab.click("Who took it?")
  wait_for_answers(tab)
  expect tab.texts(css("dialog thead th"))
    == ["Suspect", "Upton", "Middlewick", "Netherby", "Last Haven"]
  expect table_in(tab)
    == ["Upton's wall | +5 | −3 | 0 | 0", "Together | 0 | 0 | 0 | 0", "In all | +5 | −3 | 0 | 0"]
  expect tab.texts(css(".answers p")) == [
    "Nobody took Upton's beach.", "Upton's wall took 3 m from Middlewick.",
    "Nobody took Netherby's beach.", "Nobody took Last Haven's beach.",
  ]

  tab.click("Close")
  tab.click("Pause")
  start_over(tab, untouched)
  for tool in ["Barrier", "Remove"] { click_with(tab, tool, 60.0, 25.0) }

  tab.press("w")
  wait(200ms)
  expect tab.is_visible("There are no suspects yet.") and tab.count(css("dialog table")) == 0
  expect not tab.is_visible("There's no wall or barrier there.")
}

// The figures are those that the same reruns give one at a time, without a page.
test "workers that share out many suspects each fill the right row, even behind the strip" {
  set_time_limit(10m)
  tab = open_page(story: untouched, is_paused: true)
  for x in [12, 30, 42, 56, 72, 84, 100, 114, 126] { click_map(tab, F64(x), 30.0) }
  tab.click("Fast forward")
  wait(4s)
  tab.press("w")
  expect becomes_true(1s, () => tab.count(css("tbody button:enabled")) > 0)
  tab.click("Upton's wall")
  wait(1s)
  expect cards_in(tab) == ["−1 m", "0 m", "0 m", "0 m"]

  tab.press("w")
  expect table_in(tab) == [
    "Upton's wall | −1 | 0 | 0 | 0",
    "Upton's wall 2 | +1 | 0 | 0 | 0",
    "Upton's wall 3 | +2 | −1 | 0 | 0",
    "Middlewick's wall | 0 | +1 | 0 | 0",
    "Middlewick's wall 2 | 0 | 0 | 0 | 0",
    "Middlewick's wall 3 | 0 | +3 | −3 | 0",
    "Netherby's wall | 0 | 0 | 0 | 0",
    "Netherby's wall 2 | 0 | 0 | 0 | 0",
    "Netherby's wall 3 | 0 | 0 | +3 | −2",
    "Together | +3 | +1 | +2 | −2",
    "In all | +5 | +4 | +2 | −4",
  ]

  // A press anywhere on a row chooses it.
  tab.point_at(css("tbody tr:nth-child(3)"), 600.0, 10.0)
  wait(600ms)
  tab.pointer_down()
  tab.pointer_up()
  expect tab.is_visible("Ghost: without Upton's wall 3")
}

test "the keyboard reaches the last of many suspects, and comes back to it" {
  set_time_limit(10m)
  tab = open_page(story: untouched, is_paused: true)
  for k in 0..60 { click_map(tab, 3.0 + F64(k) * 2.0, 30.0) }
  wait(200ms)
  tab.press("w")
  wait_for_answers(tab)
  last = "Netherby's wall 19"
  expect table_in(tab).size == 62

  // The first two stops are "Close" and the box that scrolls.
  for _ in 0..62 { tab.press("tab") }
  expect tab.is_focused(last)
  tab.press("enter")
  expect tab.is_visible("Ghost: without {last}") and tab.is_focused("Back")
  tab.press("enter")
  wait(300ms)
  expect tab.is_focused(last)
  expect is_within(tab.bounding_box(last), tab.bounding_box(css(".entries")))
  tab.press("escape")
  tab.press("3")
  expect tab.attribute("Pink sand", "aria-pressed") == "true"
}

// ## A rerun on the map

fn is_marked_at(tab: BrowserTab, x: F32, y: F32) -> Bool {
  look_around(tab, vec2(x, y)).count(seen => seen.is_mark()) > 12
}

fn has_red_hatching_at_last_haven(tab: BrowserTab) -> Bool {
  look_across(tab, 126, 134, 51.0).any(seen => seen.is_red())
}

// About half of a hatched row is green. A parasol can account for a few pixels.
fn has_green_hatching_at_upton(tab: BrowserTab) -> Bool {
  look_across(tab, 30, 40, 35.0).count(seen => seen.is_green()) > 10
}

fn has_dashes_on_uptons_shore(tab: BrowserTab) -> Bool {
  [24.0, 24.5, 25.0, 25.5, 26.0].any(x => look_down(tab, x, 30, 34).any(seen => seen.is_dark()))
}

test "a rerun stands in for the ghost, even one that's switched off, until the inquiry is closed" {
  set_time_limit(20m)
  tab = open_page(is_paused: true)
  tab.click("Ghost shoreline")
  start_over(tab, "Three towns build walls")
  fast_forward(tab, 40.5s)  // That's day 3,645, where the figures are the same as on day 3,650.
  tab.click("Who took it?")
  wait_for_answers(tab)
  table = table_in(tab)
  expect table == [
    "Upton's wall | +52 | −61 | 0 | 0",
    "Middlewick's wall | 0 | +54 saved 3 homes | −52 | 0",
    "Netherby's wall | 0 | 0 | +55 saved 4 homes | −29",
    "Together | +5 | +18 | −8 | −8",
    "In all | +57 | +11 | −5 | −37",
  ]

  tab.click("Netherby's wall")
  draw(tab)
  expect tab.is_visible("Ghost: without Netherby's wall") and tab.count(css("dialog")) == 0
  expect cards_in(tab) == ["0 m", "0 m", "+55 m", "−29 m"]
  expect tab.texts(css("li small")) == ["0 homes lost (ghost: 4)"] and tab.count(css("li svg")) == 0
  expect tab.is_visible("Last Haven has lost 29 m of beach, and Netherby has gained 55 m.")
  expect is_marked_at(tab, 122.2, 30) and not is_marked_at(tab, 86.2, 30)
  expect has_red_hatching_at_last_haven(tab)
  expect look_across(tab, 114, 117, 38.0).any(seen => seen.is_green())

  // At Upton the dashes are on today's shore, and the beach behind them isn't hatched.
  expect has_dashes_on_uptons_shore(tab)
  expect not has_green_hatching_at_upton(tab)

  // No time passes here, so nothing can have been worked out again.
  tab.click("Back")
  expect table_in(tab) == table and tab.is_focused("Netherby's wall")

  tab.click("Close")
  draw(tab)
  expect cards_in(tab) == ["+57 m", "+11 m", "−5 m", "−37 m"]
  expect tab.count(css("li svg")) == 4 and not tab.is_checked("Ghost shoreline")
  expect not is_marked_at(tab, 122.2, 30) and not has_red_hatching_at_last_haven(tab)

  tab.click("Ghost shoreline")
  draw(tab)
  expect has_green_hatching_at_upton(tab)
  expect not has_dashes_on_uptons_shore(tab)
}

test "a removed wall's place is marked, and so is each spot where a suspect's sand was tipped" {
  set_time_limit(10m)
  tab = open_page()
  for (tool, x) in [
    ("Remove", 42.0), ("Violet sand", 82.0), ("Pink sand", 70.0), ("Pink sand", 100.0),
  ] {
    tab.click(tool)
    click_map(tab, x, 37.0)
  }

  expect loads_tipped(tab) == 3
  tab.press("w")
  wait_for_answers(tab)
  expect tab.texts(css("dialog tbody tr > :first-child"))
    == ["Upton's wall removed", "Pink sand", "Violet sand", "Together", "In all"]

  var marked = List<List<Bool>>()
  for suspect in ["Upton's wall", "Pink sand"] {
    tab.click(suspect)
    draw(tab)
    marked.push(
      [44, 70, 82, 100].map(
        x => look_down(tab, F64(x) + 0.2, 31, 43).count(seen => seen.is_mark()) > 3
      )
    )
    tab.click("Back")
  }

  expect marked == [[true, false, false, false], [false, true, false, true]]
}

test "Escape closes Help or a menu before the strip, and starting over ends the inquiry" {
  set_time_limit(10m)
  tab = open_page()
  choose_on_opening_page(tab)
  for label in ["Help", "Start over"] {
    tab.click(label)
    tab.press("escape")
    expect tab.is_visible("Ghost: without Upton's wall")
  }

  start_over(tab, untouched)
  expect tab.count(css("dialog, .strip")) == 0 and tab.is_enabled("Rock wall")
  expect cards_in(tab) == ["0 m", "0 m", "0 m", "0 m"]
}

// ## Asking changes nothing

test "a truck waits while the inquiry is open, and its sand is a suspect once it's tipped" {
  set_time_limit(10m)
  tab = open_page(story: untouched)
  click_with(tab, "Pink sand", 70.0, 37.0)
  tab.press("w")
  wait(10s)
  expect tab.is_visible("There are no suspects yet.") and loads_tipped(tab) == 0

  tab.press("escape")
  expect loads_tipped(tab) == 1
  tab.press("w")
  wait_for_answers(tab)
  [sand, together, in_all] = table_in(tab) else panic("there's one suspect")
  expect sand == in_all.replace("In all", "Pink sand") and sand != "Pink sand | 0 | 0 | 0 | 0"
  expect together == "Together | 0 | 0 | 0 | 0"
}

fn choices_in(tab: BrowserTab) -> List<Text?> {
  ["Rock wall", "Pause", "Play", "Fast forward"].map(label => tab.attribute(label, "aria-pressed"))
    + [if tab.is_checked("Ghost shoreline") { "ghost" } else { none }]
}

test "while a rerun is on the map, the waves roll but no tool, key or weather control does anything" {
  set_time_limit(10m)
  tab = open_page()
  tab.click("Pause")
  wait(300ms)
  (figures, choices) = (tab.texts(css("dd, li, .date, .swell")), choices_in(tab))
  choose_on_opening_page(tab)
  for label in tools.Tool.all.map(tool => Text(tool.label))
      + ["Pause", "Play", "Fast forward", "Call up a storm", "Swell direction", "Ghost shoreline"] {
    expect tab.is_disabled(label)
  }

  click_map(tab, 100.0, 30.0)
  click_at(tab, css("section > svg"), 30.0, -30.0)
  tab.focus(css("canvas"))
  for key in ["left", "enter", "3", "s", "g", "f"] { tab.press(key) }
  draw(tab)
  open_sea = look_across(tab, 110, 116, 20.0)
  expect not look(tab, 91.5, 28.0).is_white()
  wait(1s)
  draw(tab)
  expect look_across(tab, 110, 116, 20.0) != open_sea

  tab.press("escape")
  wait(500ms)
  expect tab.texts(css("dd, li, .date, .swell")) == figures and choices_in(tab) == choices
  tab.press("w")
  wait_for_answers(tab)
  expect table_in(tab).size == 3
}

test "asking in the middle of a drag builds nothing" {
  set_time_limit(10m)
  tab = open_page(story: untouched)
  point(tab, 80.0, 40.0)
  tab.pointer_down()
  point(tab, 80.0, 20.0)
  tab.press("w")
  tab.press("escape")
  tab.pointer_up()
  wait(500ms)
  tab.press("w")
  wait(200ms)
  expect tab.is_visible("There are no suspects yet.")
}

// A frame of "Fast forward" is nine days here, and the last is made to be five.
test "asking twice in the middle of ten years leaves them just as they would have been" {
  set_time_limit(20m)
  tab = open_page(story: "Middlewick tries barriers", is_paused: true)
  tab.click("Fast forward")
  wait(11.1s)
  tab.press("w")
  expect becomes_true(200ms, () => tab.is_visible("0 of 3 reruns done"))
  expect tab.count(css("progress")) == 1 and tab.is_disabled("Middlewick's barrier")
  expect table_in(tab)[3] == "Together | … | … | … | …"
  tab.press("escape")
  expect tab.attribute("Fast forward", "aria-pressed") == "true" and tab.count(css("dialog")) == 0

  wait(1s)
  tab.press("w")
  wait_for_answers(tab)
  tab.click("Middlewick's barrier 2")
  click_map(tab, 100.0, 30.0)
  tab.press("s")
  wait(2s)
  tab.click("Close")
  wait(28.4s)
  tab.click("Pause")
  tab.set_frame_rate(17)
  wait(1s)
  fast_forward(tab, 1s / 17)
  wait(500ms)

  // world.tests has these ten years' beaches as 7,018,145,543 grains.
  expect tab.texts(css("dd"))[0] == "3,509,072"
  expect cards_in(tab) == ["+35 m", "+32 m", "−58 m", "−5 m"]
  expect tab.texts(css("li small")) == ["6 homes lost (ghost: 0)"]
}
