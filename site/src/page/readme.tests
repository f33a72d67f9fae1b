// The example that README.md gives a newcomer, step by step.
import test_tabs { becomes_true, css, wait }
import ./steps { cards_in, click_map, notices_in, open_page, table_in, undo_by, wait_for_answers }

with test_tabs

// One viewer is quick and clicks close to the wall, and the other is slow and clicks further off.
test "README.md's example runs as shown" {
  set_time_limit(10m)
  (delay, x, y) = each((0s, 45.0, 30.0), (1.5s, 56.0, 20.0))
  tab = open_page()
  expect becomes_true(13s, () => cards_in(tab)[0] == "+11 m")
  wait(delay)
  tab.press("p")
  wait(400ms)
  expect cards_in(tab) == ["+11 m", "−8 m", "−1 m", "0 m"]

  tab.press("3")
  click_map(tab, x, y)
  wait(3s)
  expect cards_in(tab) == ["+11 m", "−5 m", "−1 m", "0 m"]

  tab.press("w")
  wait_for_answers(tab)
  expect tab.texts(css(".answers p")).has("Upton's wall took 8 m from Middlewick.")
  expect table_in(tab) == [
    "Upton's wall | +11 | −8 | −1 | 0",
    "Pink sand | 0 | +3 | 0 | 0",
    "Together | 0 | 0 | 0 | 0",
    "In all | +11 | −5 | −1 | 0",
  ]

  tab.press("escape")
  undo_by(tab, "z")
  expect notices_in(tab) == ["Undone: the pink sand is sent back."]
  expect cards_in(tab) == ["+11 m", "−8 m", "−1 m", "0 m"]
}
