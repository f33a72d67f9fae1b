// The towns' cards, and the gains, losses and fallen homes that they count.
import test_tabs { css, wait }
import ../streets
import ./pixels { draw, look, look_across, look_around, look_down }
import ./steps { cards_in, click_map, open_page, untouched }

with test_tabs

test "a wall's gain and loss are shaded against the ghost shoreline, and the towns report them" {
  set_time_limit(10m)
  tab = open_page(story: untouched)
  expect tab.texts(css("li h2")) == ["Upton", "Middlewick", "Netherby", "Last Haven"]
  expect cards_in(tab) == ["0 m", "0 m", "0 m", "0 m"]
  expect tab.is_visible("Nobody has, so far.")

  click_map(tab, 42.0, 30.0)
  wait(25s)
  draw(tab)
  expect cards_in(tab) == ["+11 m", "−10 m", "0 m", "0 m"]
  expect tab.is_visible("Middlewick has lost 10 m of beach, and Upton has gained 11 m.")
  expect look_across(tab, 37, 40, 35.5).any(seen => seen.is_green())
  expect look_across(tab, 46, 49, 38.0).any(seen => seen.is_red())
  expect look_down(tab, 37.2, 36, 39).any(seen => seen.is_dark())

  tab.click("Ghost shoreline")
  draw(tab)
  expect not look_across(tab, 37, 40, 35.5).any(seen => seen.is_green())
  expect not look_across(tab, 46, 49, 38.0).any(seen => seen.is_red())
  expect not look_down(tab, 37.2, 36, 39).any(seen => seen.is_dark())
}

test "Middlewick's barriers cost Netherby its seafront homes" {
  set_time_limit(10m)
  tab = open_page(story: "Middlewick tries barriers")
  tab.click("Fast forward")
  tab.click("Ghost shoreline")  // Its red hatching could pass for a roof.
  wait(500ms)
  draw(tab)
  home = streets.set_back(101 - 5, 2.1)
  roof = look(tab, home.x, home.y - 0.3)
  expect look_around(tab, home).count(seen => seen.is_like(roof)) > 15
  expect tab.count(css("li small")) == 0

  wait(46s)
  draw(tab)
  expect tab.texts(css("li:has(small) h2")) == ["Netherby"]
  expect tab.has_text(css("li small"), "homes lost (ghost: 0)")
  expect look_around(tab, home).count(seen => seen.is_like(roof)) < 5
}
