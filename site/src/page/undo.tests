// Undo on the page: its button, its keys and what it takes off the map.
import test_tabs { BrowserTab, css, wait }
import ./pixels { draw, look, look_across }
import ./steps {
  cards_in, choose_on_opening_page, click_with, drag_with, hold, loads_tipped, notices_in,
  open_page, start_over, table_in, undo_by, untouched, wait_for_answers,
}

with test_tabs

test "the opening page has nothing to undo, even after the dial and a storm" {
  set_time_limit(10m)
  tab = open_page(is_paused: true)
  expect tab.is_disabled("Undo")
  undo_by(tab, "z")
  tab.type("Swell direction", "20")
  tab.click("Call up a storm")
  wait(300ms)
  expect tab.is_disabled("Undo")
  undo_by(tab, "z")
  draw(tab)
  expect look(tab, 42.0, 24.0).is_stone() and notices_in(tab).is_empty()
  expect tab.is_visible("Swell 20° from the east") and tab.is_visible("Year 1, stormy")
}

test "Upton's wall is put back as the same suspect, and an inquiry holds the button and the keys" {
  set_time_limit(10m)
  tab = open_page(is_paused: true)
  click_with(tab, "Remove", 42.0, 30.0)
  choose_on_opening_page(tab)
  expect tab.is_disabled("Undo")
  for key in ["z", "ctrl+z"] { undo_by(tab, key) }
  tab.click("Close")
  draw(tab)
  expect look(tab, 42.0, 24.0).is_water() and notices_in(tab).is_empty()

  tab.click("Undo")
  wait(1s)
  draw(tab)
  expect look(tab, 42.0, 24.0).is_stone() and tab.is_disabled("Undo")
  expect notices_in(tab) == ["Undone: the wall is put back."]

  // The focus was on the button when it was dimmed, and the keys are still heard.
  tab.press("w")
  wait_for_answers(tab)
  expect table_in(tab)
    == ["Upton's wall | +5 | −3 | 0 | 0", "Together | 0 | 0 | 0 | 0", "In all | +5 | −3 | 0 | 0"]
}

test "Z, Ctrl+Z and Cmd+Z each undo one step, even if held, and starting over leaves none" {
  set_time_limit(10m)
  tab = open_page(story: untouched, is_paused: true)
  for (tool, x) in [("Rock wall", 42.0), ("Barrier", 100.0), ("Remove", 42.0)] {
    click_with(tab, tool, x, 28.0)
  }

  hold(tab, "z", 3)
  wait(300ms)
  expect notices_in(tab) == ["Undone: the wall is put back."]
  undo_by(tab, "ctrl+z")
  expect notices_in(tab) == ["Undone: the barrier is taken away."]
  undo_by(tab, "meta+z")
  expect notices_in(tab) == ["Undone: the wall is taken away."]

  draw(tab)
  expect look(tab, 42.0, 28.0).is_water() and look(tab, 100.0, 28.0).is_water()
  expect tab.is_disabled("Undo")

  click_with(tab, "Rock wall", 60.0, 28.0)
  expect tab.is_enabled("Undo")
  start_over(tab, "Three towns build walls")
  expect tab.is_disabled("Undo")
}

fn has_violet_at_netherby(tab: BrowserTab) -> Bool {
  look_across(tab, 104, 124, 38.0).count(seen => seen.b > seen.r > seen.g + 20) > 10
}

test "undoing a stray drag of sand brings back the quarry's figure, the card and the beach" {
  set_time_limit(10m)
  tab = open_page(story: untouched, is_paused: true)
  figures = tab.texts(css("dd, li, .date"))
  drag_with(tab, "Violet sand", (104.0, 38.0), (124.0, 38.0))
  expect loads_tipped(tab) == 6 and cards_in(tab)[2] == "+17 m"
  draw(tab)
  expect has_violet_at_netherby(tab)

  tab.click("Undo")
  expect loads_tipped(tab) == 0 and tab.texts(css("dd, li, .date")) == figures
  draw(tab)
  expect not has_violet_at_netherby(tab)
}
