// What each tool puts on the map.
import test_tabs { css, wait }
import ./pixels { draw, look, look_across, look_down }
import ./steps { click_map, drag_with, open_page, point, untouched }

with test_tabs

test "a wall is shown before it's built, is built by a click, and can be removed" {
  set_time_limit(10m)
  tab = open_page(story: untouched)
  point(tab, 100.0, 30.0)
  draw(tab)
  expect look(tab, 98.5, 28.0).is_white() and not look(tab, 100.0, 28.0).is_stone()

  click_map(tab, 100.0, 30.0)
  wait(1s)
  draw(tab)
  expect look(tab, 100.0, 28.0).is_stone() and look(tab, 100.0, 42.0).is_stone()

  tab.click("Remove")
  click_map(tab, 101.0, 30.0)
  draw(tab)
  expect look(tab, 100.0, 28.0).is_water() and look(tab, 100.0, 42.0).is_sand()
}

test "each of many walls is drawn, and the last one works as the first does" {
  set_time_limit(10m)
  tab = open_page(story: untouched)
  columns = [6.0, 12.0, 18.0, 24.0, 30.0, 84.0]
  for x in columns { click_map(tab, x, 30.0) }
  tab.click("Fast forward")
  wait(5s)
  draw(tab)
  expect columns.all(x => look_down(tab, x, 27, 30).count(seen => seen.is_stone()) > 10)
  expect tab.texts(css("li.loss h2")).has("Netherby")
}

test "a barrier is built along a drag" {
  set_time_limit(10m)
  tab = open_page(story: untouched)
  drag_with(tab, "Barrier", (80.0, 18.0), (110.0, 24.0))
  wait(1s)
  draw(tab)
  expect look_across(tab, 84, 86, 19.0).any(seen => seen.is_stone() and seen.r > 180)
  expect look_across(tab, 104, 106, 23.0).any(seen => seen.is_stone())
  expect look(tab, 105.0, 16.0).is_water()

  // The waves throw up spray on its seaward side.
  expect List
      .filled_by(100, k => look(tab, 85.0 + F64(k) / 5.0, 17.1 + F64(k) / 25.0))
      .count(seen => seen.is_white())
    > 10
}

test "trucks bring sand of each color to the shore, and the ledger's total doesn't change" {
  set_time_limit(10m)
  tab = open_page(story: untouched)
  expect tab.texts(css("dt"))
    == ["Beaches and land", "Offshore", "Past the ends", "In the quarry", "Total"]
  before = tab.texts(css("dd"))
  for (label, x) in [("Pink sand", 70.0), ("Violet sand", 82.0), ("Orange sand", 116.0)] {
    tab.click(label)
    click_map(tab, x, 37.0)
  }

  wait(400ms)
  draw(tab)
  expect look_across(tab, 76, 84, 43.0).any(seen => seen.r > 220 and seen.g > 160 and seen.b < 70)

  wait(2s)
  draw(tab)
  (pink, violet, orange) = (look(tab, 70.0, 37.0), look(tab, 82.0, 37.5), look(tab, 116.0, 39.8))
  expect pink.r > pink.b > pink.g + 20
  expect violet.b > violet.r > violet.g + 20
  expect orange.r > orange.g + 60 and orange.g > orange.b + 40

  after = tab.texts(css("dd"))
  expect before[3] == "1,080,000" and after[3] == "1,062,000"
  expect after[0] != before[0] and after[4] == before[4]
}
