// What the GPU draws of the land and the sea.
import shading { vec2 }
import test_tabs { BrowserTab, css, wait }
import ../buildings
import ../engine
import ../scene/country
import ../scene/holiday { Holiday }
import ../scene/props { Shape }
import ../streets
import ./boxes { fit }
import ./pixels { draw, look, look_across, look_around, look_at_pixel }
import ./steps { click_map, drag_pixels, drag_with, open_page, untouched }

with test_tabs

test "an untouched coast has the sea, the surf, the beach, the fields and a spit" {
  set_time_limit(10m)
  tab = open_page(story: untouched)
  draw(tab)
  expect look(tab, 96.0, 15.0).is_water()
  expect look(tab, 96.0, 15.0).g < look(tab, 96.0, 28.0).g
  expect look_across(tab, 60, 80, 33.5).any(seen => seen.is_white())
  expect look(tab, 84.0, 40.0).is_sand()
  expect look_across(tab, 74, 76, 62.0).any(seen => seen.is_green())
  expect look(tab, 136.0, 43.5).is_sand() and look(tab, 138.0, 51.0).is_water()
}

test "the towns have homes, beach huts, a road and woods" {
  set_time_limit(10m)
  tab = open_page(story: untouched)
  draw(tab)
  middlewick = buildings.lay_out().filter(building => building.town == :middlewick)
  for building in middlewick {
    seen = look(tab, building.place.x - 0.2, building.place.y - 0.2)
    expect if building.use == :hut { not seen.is_sand() } else { not seen.is_green() }
  }

  road = streets.set_back(82, 0.3)
  expect look(tab, road.x, road.y).is_stone()
  trees = country.plant_trees().filter(tree => 0 < tree.place.x < 190 and tree.place.y < 100)
  expect trees[..20].all(tree => look(tab, tree.place.x, tree.place.y).r < 120)
}

test "there are parasols, dinghies, yachts and gulls" {
  set_time_limit(10m)
  tab = open_page(story: untouched)
  draw(tab)
  props = Holiday(engine.start().snapshot()).props() + holiday.gulls(0.4)

  // Each has some white in it, and these are all well away from the surf.
  for shape in [Shape.parasol, :dinghy, :yacht, :gull] {
    spot = match shape {
      :parasol => vec2(100, 41)
      :dinghy => vec2(136, 49)
      else => vec2(100, 10)
    }

    nearest = props
      .filter(prop => prop.shape == shape)
      .map(prop => prop.place)
      .min_by(place => (place - spot).length())
    expect look_around(tab, nearest else panic("there's no {shape.name}"))
      .any(seen => seen.is_white())
  }
}

test "the waves move in the open, and leave the water behind the spit still" {
  set_time_limit(10m)
  tab = open_page(story: untouched)
  draw(tab)
  (open, sheltered) = (look_across(tab, 90, 96, 20.0), look(tab, 135.0, 49.0))
  wait(1s)
  draw(tab)
  later = look_across(tab, 90, 96, 20.0)
  expect List.filled_by(open.size, k => (open[k].g - later[k].g).abs()).any(change => change > 10)
  expect (look(tab, 135.0, 49.0).g - sheltered.g).abs() <= 5
}

test "golden specks run along the surf" {
  set_time_limit(10m)
  tab = open_page(story: untouched)
  wait(3s)
  draw(tab)

  // A speck is about a pixel wide, so this looks at every row of a band.
  surf = List.filled_by(8, row => look_across(tab, 60, 80, 33.5 + F64(row) / 5.0))
  expect surf.any(row => row.any(seen => seen.r > 200 and seen.b < 130))
}

fn has_surf_at_netherby(tab: BrowserTab) -> Bool {
  wait(800ms)
  draw(tab)
  [35.5, 36.5].any(y => look_across(tab, 100, 114, y).any(seen => seen.is_white()))
}

test "in a pause, the surf goes and comes back within a second of a barrier being built or removed" {
  set_time_limit(10m)
  tab = open_page()
  tab.click("Pause")
  expect has_surf_at_netherby(tab)
  figures = tab.texts(css("dd, li, .date"))

  drag_with(tab, "Barrier", (81.0, 23.0), (121.0, 23.0))
  expect not has_surf_at_netherby(tab)
  expect tab.texts(css("dd, li, .date")) == figures

  tab.click("Remove")
  click_map(tab, 101.0, 23.0)
  expect has_surf_at_netherby(tab)
  expect tab.texts(css("dd, li, .date")) == figures
}

// ## The sea past the map's ends

// This window is 256 cells by 88, at five pixels to a cell, so it shows 32 past each end.
fn wide_pixel(x: F64, y: F64) -> (F64, F64) { ((x + 32.0) * 5.0, (y + 1.0) * 5.0) }

// How much the waves change the water's brightness at each place, as one of them goes by.
fn swell_seen_at(tab: BrowserTab, places: [(F64, F64)]) -> List<Int> {
  var greens = places.map(_ => List<Int>())
  for _ in 0..6 {
    wait(200ms)
    draw(tab)
    for k, (x, y) in places {
      (across, down) = wide_pixel(x, y)
      greens[k].push(look_at_pixel(tab, across, down).g)
    }
  }

  greens.map(seen => (seen.max() else 0) - (seen.min() else 0))
}

test "a wide window shows waves getting round a wall at an end of the map, and its shadow beyond" {
  set_time_limit(10m)
  tab = open_page(story: untouched, is_paused: true)
  fit(tab, (1280, 440))
  for (from, to) in [(0.0, 30.0), (162.0, 192.0)] {
    drag_pixels(tab, wide_pixel(from, 22.0), wide_pixel(to, 22.0))
  }

  wait(1s)
  [west, east, shadow] = swell_seen_at(tab, [(-8.0, 22.0), (210.0, 22.0), (193.0, 29.0)])
    else panic("there are three places")
  expect min(west, east) > 10 and shadow < min(west, east)
}
