// The weather's controls.
import test_tabs { css, open_tab, wait }
import ./pixels { draw, look, look_across }
import ./steps { click_at, click_map, open_page, untouched }

with test_tabs

test "the dial and the slider both set the swell" {
  set_time_limit(10m)
  tab = open_tab("/")
  tab.resize(960, 600)
  expect tab.is_visible("Swell 32° from the west")
  click_at(tab, css("section > svg"), 30.0, -30.0)
  expect tab.is_visible("Swell 45° from the east") and tab.value("Swell direction") == "45"
  tab.type("Swell direction", "0")
  expect tab.is_visible("Swell straight onshore")
}

test "a right click on the dial leaves the swell alone" {
  set_time_limit(10m)
  tab = open_tab("/")
  tab.resize(960, 600)
  tab.right_click(css("section > svg"))
  expect tab.is_visible("Swell 32° from the west")
}

test "turning the swell round makes the same wall starve the other town" {
  set_time_limit(10m)
  tab = open_page(story: untouched)
  tab.type("Swell direction", "32")
  tab.click("Fast forward")
  click_map(tab, 42.0, 30.0)
  wait(5s)
  expect tab.is_visible("Year 2, fair")
  expect tab.texts(css("li.loss h2")) == ["Upton"]
    and tab.texts(css("li.gain h2")) == ["Middlewick"]
}

test "a storm darkens the beach and whitens the open sea, and a pause holds it" {
  set_time_limit(10m)
  tab = open_page(story: untouched)
  tab.click("Call up a storm")
  wait(3s)
  tab.click("Pause")
  wait(10s)
  draw(tab)
  expect tab.is_visible("Year 1, stormy")
  expect look(tab, 84.0, 40.0).r < 212
  expect look_across(tab, 44, 56, 14.5).any(seen => seen.r > 150)
}
