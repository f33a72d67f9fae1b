// How the page begins, and begins again. Its other tests are in page/, by subject.
import test_tabs { BrowserTab, css, open_tab, wait }
import ./page/pixels { draw, look }
import ./page/steps { click_map, open_page, start_over, untouched }

with test_tabs

test "the page opens on Upton's wall, which has begun to starve Middlewick" {
  set_time_limit(10m)
  tab = open_page()
  wait(1s)
  draw(tab)
  expect look(tab, 42.0, 24.0).is_stone()
  expect tab.texts(css("li.gain h2")) == ["Upton"]
    and tab.texts(css("li.loss h2")) == ["Middlewick"]
}

test "the coast is drawn again after the GPU is lost" {
  set_time_limit(10m)
  tab = open_page(story: untouched)
  tab.lose_gpu(missing_for: 1s)
  wait(3s)
  draw(tab)
  expect look(tab, 96.0, 15.0).is_water() and look(tab, 84.0, 40.0).is_sand()
}

test "a browser without WebGPU is told so" {
  expect open_tab("/").is_visible("This page needs WebGPU.")
}

fn figures_after_starting_over(tab: BrowserTab) -> List<Text> {
  start_over(tab, "Upton builds a wall")
  wait(3.6s)
  tab.texts(css("dd, li strong, .swell, .date"))
}

test "starting over leaves nothing of the old works, trucks, swell or storm" {
  set_time_limit(10m)
  tab = open_page(story: untouched)
  fresh = figures_after_starting_over(tab)
  expect fresh.has("Swell 32° from the west") and fresh.has("Year 1, fair")

  tab.type("Swell direction", "45")
  tab.click("Call up a storm")
  click_map(tab, 84.0, 30.0)
  wait(1s)
  tab.click("Pink sand")
  click_map(tab, 70.0, 37.0)
  wait(100ms)
  expect tab.is_visible("Year 1, stormy")

  // No frame comes after these, so the old world never carries them out.
  tab.type("Swell direction", "20")
  click_map(tab, 100.0, 37.0)
  expect figures_after_starting_over(tab) == fresh
}
