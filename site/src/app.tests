import shading { vec2 }
import test_tabs { BrowserTab, css, open_tab, wait }
import ./buildings
import ./engine
import ./page/boxes { fit }
import ./page/pixels { draw, look, look_across, look_around, look_at_pixel, look_down }
import ./page/steps {
  cards_in, click_at, click_map, drag_pixels, drag_with, open_page, point, start_over, untouched,
}
import ./scene/country
import ./scene/holiday { Holiday }
import ./scene/props { Shape }
import ./streets

with test_tabs

test "the page opens on Upton's wall, which has begun to starve Middlewick" {
  set_time_limit(10m)
  tab = open_page()
  wait(1s)
  draw(tab)
  expect look(tab, 42.0, 24.0).is_stone()
  expect tab.texts(css("li.gain h2")) == ["Upton"]
    and tab.texts(css("li.loss h2")) == ["Middlewick"]
}

test "an untouched coast has the sea, the surf, the beach, the fields and a spit" {
  set_time_limit(10m)
  tab = open_page(story: untouched)
  draw(tab)
  expect look(tab, 96.0, 15.0).is_water()
  expect look(tab, 96.0, 15.0).g < look(tab, 96.0, 28.0).g
  expect look_across(tab, 60, 80, 33.5).any(seen => seen.is_white())
  expect look(tab, 84.0, 40.0).is_sand()
  expect look_across(tab, 74, 76, 62.0).any(seen => seen.is_green())
  expect look(tab, 136.0, 43.5).is_sand() and look(tab, 138.0, 51.0).is_water()
}

test "the waves move in the open, and leave the water behind the spit still" {
  set_time_limit(10m)
  tab = open_page(story: untouched)
  draw(tab)
  (open, sheltered) = (look_across(tab, 90, 96, 20.0), look(tab, 135.0, 49.0))
  wait(1s)
  draw(tab)
  later = look_across(tab, 90, 96, 20.0)
  expect List.filled_by(open.size, k => (open[k].g - later[k].g).abs()).any(change => change > 10)
  expect (look(tab, 135.0, 49.0).g - sheltered.g).abs() <= 5
}

test "the coast is drawn again after the GPU is lost" {
  set_time_limit(10m)
  tab = open_page(story: untouched)
  tab.lose_gpu(missing_for: 1s)
  wait(3s)
  draw(tab)
  expect look(tab, 96.0, 15.0).is_water() and look(tab, 84.0, 40.0).is_sand()
}

test "a browser without WebGPU is told so" {
  expect open_tab("/").is_visible("This page needs WebGPU.")
}

test "a wall is shown before it's built, is built by a click, and can be removed" {
  set_time_limit(10m)
  tab = open_page(story: untouched)
  point(tab, 100.0, 30.0)
  draw(tab)
  expect look(tab, 98.5, 28.0).is_white() and not look(tab, 100.0, 28.0).is_stone()

  click_map(tab, 100.0, 30.0)
  wait(1s)
  draw(tab)
  expect look(tab, 100.0, 28.0).is_stone() and look(tab, 100.0, 42.0).is_stone()

  tab.click("Remove")
  click_map(tab, 101.0, 30.0)
  draw(tab)
  expect look(tab, 100.0, 28.0).is_water() and look(tab, 100.0, 42.0).is_sand()
}

test "each of many walls is drawn, and the last one works as the first does" {
  set_time_limit(10m)
  tab = open_page(story: untouched)
  columns = [6.0, 12.0, 18.0, 24.0, 30.0, 84.0]
  for x in columns { click_map(tab, x, 30.0) }
  tab.click("Fast forward")
  wait(5s)
  draw(tab)
  expect columns.all(x => look_down(tab, x, 27, 30).count(seen => seen.is_stone()) > 10)
  expect tab.texts(css("li.loss h2")).has("Netherby")
}

test "a barrier is built along a drag" {
  set_time_limit(10m)
  tab = open_page(story: untouched)
  drag_with(tab, "Barrier", (80.0, 18.0), (110.0, 24.0))
  wait(1s)
  draw(tab)
  expect look_across(tab, 84, 86, 19.0).any(seen => seen.is_stone() and seen.r > 180)
  expect look_across(tab, 104, 106, 23.0).any(seen => seen.is_stone())
  expect look(tab, 105.0, 16.0).is_water()

  // The waves throw up spray on its seaward side.
  expect List
      .filled_by(100, k => look(tab, 85.0 + F64(k) / 5.0, 17.1 + F64(k) / 25.0))
      .count(seen => seen.is_white())
    > 10
}

test "a wall's gain and loss are shaded against the ghost shoreline, and the towns report them" {
  set_time_limit(10m)
  tab = open_page(story: untouched)
  expect tab.texts(css("li h2")) == ["Upton", "Middlewick", "Netherby", "Last Haven"]
  expect cards_in(tab) == ["0 m", "0 m", "0 m", "0 m"]
  expect tab.is_visible("Nobody has, so far.")

  click_map(tab, 42.0, 30.0)
  wait(25s)
  draw(tab)
  expect cards_in(tab) == ["+11 m", "−10 m", "0 m", "0 m"]
  expect tab.is_visible("Middlewick has lost 10 m of beach, and Upton has gained 11 m.")
  expect look_across(tab, 37, 40, 35.5).any(seen => seen.is_green())
  expect look_across(tab, 46, 49, 38.0).any(seen => seen.is_red())
  expect look_down(tab, 37.2, 36, 39).any(seen => seen.is_dark())

  tab.click("Ghost shoreline")
  draw(tab)
  expect not look_across(tab, 37, 40, 35.5).any(seen => seen.is_green())
  expect not look_across(tab, 46, 49, 38.0).any(seen => seen.is_red())
  expect not look_down(tab, 37.2, 36, 39).any(seen => seen.is_dark())
}

test "the dial and the slider both set the swell" {
  set_time_limit(10m)
  tab = open_tab("/")
  tab.resize(960, 600)
  expect tab.is_visible("Swell 32° from the west")
  click_at(tab, css("section > svg"), 30.0, -30.0)
  expect tab.is_visible("Swell 45° from the east") and tab.value("Swell direction") == "45"
  tab.type("Swell direction", "0")
  expect tab.is_visible("Swell straight onshore")
}

test "turning the swell round makes the same wall starve the other town" {
  set_time_limit(10m)
  tab = open_page(story: untouched)
  tab.type("Swell direction", "32")
  tab.click("Fast forward")
  click_map(tab, 42.0, 30.0)
  wait(5s)
  expect tab.is_visible("Year 2, fair")
  expect tab.texts(css("li.loss h2")) == ["Upton"]
    and tab.texts(css("li.gain h2")) == ["Middlewick"]
}

fn figures_after_starting_over(tab: BrowserTab) -> List<Text> {
  start_over(tab, "Upton builds a wall")
  wait(3.6s)
  tab.texts(css("dd, li strong, .swell, .date"))
}

test "starting over leaves nothing of the old works, trucks, swell or storm" {
  set_time_limit(10m)
  tab = open_page(story: untouched)
  fresh = figures_after_starting_over(tab)
  expect fresh.has("Swell 32° from the west") and fresh.has("Year 1, fair")

  tab.type("Swell direction", "45")
  tab.click("Call up a storm")
  click_map(tab, 84.0, 30.0)
  wait(1s)
  tab.click("Pink sand")
  click_map(tab, 70.0, 37.0)
  wait(100ms)
  expect tab.is_visible("Year 1, stormy")

  // No frame comes after these, so the old world never carries them out.
  tab.type("Swell direction", "20")
  click_map(tab, 100.0, 37.0)
  expect figures_after_starting_over(tab) == fresh
}

test "a storm darkens the beach and whitens the open sea, and a pause holds it" {
  set_time_limit(10m)
  tab = open_page(story: untouched)
  tab.click("Call up a storm")
  wait(3s)
  tab.click("Pause")
  wait(10s)
  draw(tab)
  expect tab.is_visible("Year 1, stormy")
  expect look(tab, 84.0, 40.0).r < 212
  expect look_across(tab, 44, 56, 14.5).any(seen => seen.r > 150)
}

test "the towns have homes, beach huts, a road and woods" {
  set_time_limit(10m)
  tab = open_page(story: untouched)
  draw(tab)
  middlewick = buildings.lay_out().filter(building => building.town == :middlewick)
  for building in middlewick {
    seen = look(tab, building.place.x - 0.2, building.place.y - 0.2)
    expect if building.use == :hut { not seen.is_sand() } else { not seen.is_green() }
  }

  road = streets.set_back(82, 0.3)
  expect look(tab, road.x, road.y).is_stone()
  trees = country.plant_trees().filter(tree => 0 < tree.place.x < 190 and tree.place.y < 100)
  expect trees[..20].all(tree => look(tab, tree.place.x, tree.place.y).r < 120)
}

test "trucks bring sand of each color to the shore, and the ledger's total doesn't change" {
  set_time_limit(10m)
  tab = open_page(story: untouched)
  expect tab.texts(css("dt"))
    == ["Beaches and land", "Offshore", "Past the ends", "In the quarry", "Total"]
  before = tab.texts(css("dd"))
  for (label, x) in [("Pink sand", 70.0), ("Violet sand", 82.0), ("Orange sand", 116.0)] {
    tab.click(label)
    click_map(tab, x, 37.0)
  }

  wait(400ms)
  draw(tab)
  expect look_across(tab, 76, 84, 43.0).any(seen => seen.r > 220 and seen.g > 160 and seen.b < 70)

  wait(2s)
  draw(tab)
  (pink, violet, orange) = (look(tab, 70.0, 37.0), look(tab, 82.0, 37.5), look(tab, 116.0, 39.8))
  expect pink.r > pink.b > pink.g + 20
  expect violet.b > violet.r > violet.g + 20
  expect orange.r > orange.g + 60 and orange.g > orange.b + 40

  after = tab.texts(css("dd"))
  expect before[3] == "1,080,000" and after[3] == "1,062,000"
  expect after[0] != before[0] and after[4] == before[4]
}

test "there are parasols, dinghies, yachts and gulls" {
  set_time_limit(10m)
  tab = open_page(story: untouched)
  draw(tab)
  props = Holiday(engine.start().snapshot()).props() + holiday.gulls(0.4)

  // Each has some white in it, and these are all well away from the surf.
  for shape in [Shape.parasol, :dinghy, :yacht, :gull] {
    spot = match shape {
      :parasol => vec2(100, 41)
      :dinghy => vec2(136, 49)
      else => vec2(100, 10)
    }

    nearest = props
      .filter(prop => prop.shape == shape)
      .map(prop => prop.place)
      .min_by(place => (place - spot).length())
    expect look_around(tab, nearest else panic("there's no {shape.name}"))
      .any(seen => seen.is_white())
  }
}

test "golden specks run along the surf" {
  set_time_limit(10m)
  tab = open_page(story: untouched)
  wait(3s)
  draw(tab)

  // A speck is about a pixel wide, so this looks at every row of a band.
  surf = List.filled_by(8, row => look_across(tab, 60, 80, 33.5 + F64(row) / 5.0))
  expect surf.any(row => row.any(seen => seen.r > 200 and seen.b < 130))
}

test "Middlewick's barriers cost Netherby its seafront homes" {
  set_time_limit(10m)
  tab = open_page(story: "Middlewick tries barriers")
  tab.click("Fast forward")
  tab.click("Ghost shoreline")  // Its red hatching could pass for a roof.
  wait(500ms)
  draw(tab)
  home = streets.set_back(101 - 5, 2.1)
  roof = look(tab, home.x, home.y - 0.3)
  expect look_around(tab, home).count(seen => seen.is_like(roof)) > 15
  expect tab.count(css("li small")) == 0

  wait(46s)
  draw(tab)
  expect tab.texts(css("li:has(small) h2")) == ["Netherby"]
  expect tab.has_text(css("li small"), "homes lost (ghost: 0)")
  expect look_around(tab, home).count(seen => seen.is_like(roof)) < 5
}

test "a right click on the dial leaves the swell alone" {
  set_time_limit(10m)
  tab = open_tab("/")
  tab.resize(960, 600)
  tab.right_click(css("section > svg"))
  expect tab.is_visible("Swell 32° from the west")
}

fn has_surf_at_netherby(tab: BrowserTab) -> Bool {
  wait(800ms)
  draw(tab)
  [35.5, 36.5].any(y => look_across(tab, 100, 114, y).any(seen => seen.is_white()))
}

test "in a pause, the surf goes and comes back within a second of a barrier being built or removed" {
  set_time_limit(10m)
  tab = open_page()
  tab.click("Pause")
  expect has_surf_at_netherby(tab)
  figures = tab.texts(css("dd, li, .date"))

  drag_with(tab, "Barrier", (81.0, 23.0), (121.0, 23.0))
  expect not has_surf_at_netherby(tab)
  expect tab.texts(css("dd, li, .date")) == figures

  tab.click("Remove")
  click_map(tab, 101.0, 23.0)
  expect has_surf_at_netherby(tab)
  expect tab.texts(css("dd, li, .date")) == figures
}

// ## The sea past the map's ends

// This window is 256 cells by 88, at five pixels to a cell, so it shows 32 past each end.
fn wide_pixel(x: F64, y: F64) -> (F64, F64) { ((x + 32.0) * 5.0, (y + 1.0) * 5.0) }

// How much the waves change the water's brightness at each place, as one of them goes by.
fn swell_seen_at(tab: BrowserTab, places: [(F64, F64)]) -> List<Int> {
  var greens = places.map(_ => List<Int>())
  for _ in 0..6 {
    wait(200ms)
    draw(tab)
    for k, (x, y) in places {
      (across, down) = wide_pixel(x, y)
      greens[k].push(look_at_pixel(tab, across, down).g)
    }
  }

  greens.map(seen => (seen.max() else 0) - (seen.min() else 0))
}

test "a wide window shows waves getting round a wall at an end of the map, and its shadow beyond" {
  set_time_limit(10m)
  tab = open_page(story: untouched, is_paused: true)
  fit(tab, (1280, 440))
  for (from, to) in [(0.0, 30.0), (162.0, 192.0)] {
    drag_pixels(tab, wide_pixel(from, 22.0), wide_pixel(to, 22.0))
  }

  wait(1s)
  [west, east, shadow] = swell_seen_at(tab, [(-8.0, 22.0), (210.0, 22.0), (193.0, 29.0)])
    else panic("there are three places")
  expect min(west, east) > 10 and shadow < min(west, east)
}
