// The keyboard and the touch screen.
import test_tabs { BrowserTab, css, open_tab, wait }
import ../keys
import ../tools
import ./pixels { draw, look }
import ./steps { drag_with, fast_forward, hold, loads_tipped, open_page, start_over, untouched }

with test_tabs

// ## Keys

test "keys choose a tool, pause, hide the ghost and open the help" {
  tab = open_tab("/")
  for key in ["3", "p", "g"] { tab.press(key) }
  expect tab.attribute("Pink sand", "aria-pressed") == "true"
  expect tab.attribute("Pause", "aria-pressed") == "true"
  expect not tab.is_checked("Ghost shoreline")

  tab.press("?")
  expect tab.is_visible("A beach is a slow river of sand")
  tab.click("Back to the beach")
  expect not tab.is_visible("A beach is a slow river of sand")
}

test "the arrow keys and Enter use a tool, and a use that does nothing says so" {
  set_time_limit(10m)
  tab = open_page(story: untouched)
  tab.focus(css("canvas"))
  for key in ["6", "right", "right", "enter", "1", "enter"] { tab.press(key) }
  wait(1s)
  draw(tab)
  expect tab.is_visible("There's no wall or barrier there.")
  expect look(tab, 102.0, 30.0).is_stone()
}

test "holding Enter sends one truck" {
  set_time_limit(10m)
  tab = open_page()
  for label in ["Pause", "Pink sand"] { tab.click(label) }
  tab.focus(css("canvas"))
  tab.press("left")
  hold(tab, "enter", 9)
  expect loads_tipped(tab) == 1
}

test "every shortcut does the same when it's held as when it's tapped" {
  key = each(keys.commands.map(command => command.keys.replace("mod", "ctrl")))
  (tapped, held) = (open_tab("/"), open_tab("/"))
  tapped.press(key)
  hold(held, key, 1)
  expect held.screen() == tapped.screen()
}

test "Shift and the arrow keys draw a slanting wall, as a drag does" {
  set_time_limit(10m)
  tab = open_page(story: untouched)
  tab.focus(css("canvas"))
  for _ in 0..4 {
    for key in ["shift+right", "shift+up"] { tab.press(key) }
  }

  tab.press("enter")
  wait(1s)
  draw(tab)
  expect look(tab, 99.0, 27.0).is_stone() and look(tab, 105.0, 21.0).is_stone()
  expect look(tab, 108.0, 28.0).is_water()
}

fn figures_after(tab: BrowserTab) -> List<Text> {
  fast_forward(tab, 2s)
  wait(300ms)
  tab.texts(css("dd, li strong, .date"))
}

// The keys start from (96, 30), and each takes the tool three cells.
test "with any tool, the keys can make the drag that a mouse makes" {
  set_time_limit(10m)
  tool = each(tools.Tool.all)
  tab = open_page(is_paused: true)
  var outcomes = List<List<Text>>()
  for uses_keys in [false, true] {
    start_over(tab, "Middlewick tries barriers")
    if uses_keys {
      tab.click(tool.label)
      tab.focus(css("canvas"))
      for key in ["left", "shift+left", "shift+left", "shift+up", "enter"] { tab.press(key) }
    } else {
      drag_with(tab, tool.label, (93.0, 30.0), (87.0, 27.0))
    }

    outcomes.push(figures_after(tab))
  }

  expect outcomes[1] == outcomes[0]
}

// ## Fingers

test "a second finger doesn't turn a tap into a drag" {
  set_time_limit(10m)
  tab = open_page(is_touch: true)
  for label in ["Pause", "Pink sand"] { tab.click(label) }
  tab.finger_down(css("canvas"), 350.0, 270.0)
  tab.finger_down(css("canvas"), 550.0, 270.0, finger: 2)
  tab.finger_move(css("canvas"), 351.0, 270.0)
  tab.finger_up()
  tab.finger_up(finger: 2)
  expect loads_tipped(tab) == 1
}

// One finger is put down, dragged and lifted. A second comes down after the first's step number
// `comes`, wanders after each step, and is lifted after the step number `goes`.
fn drag_with_stray_finger(
  tab: BrowserTab,
  target: Str,
  path: [(F64, F64); 2],
  stray: (F64, F64),
  comes: Int,
  goes: Int,
) {
  for step in 0..3 {
    match step {
      0 => tab.finger_down(target, path[0].0, path[0].1)
      1 => tab.finger_move(target, path[1].0, path[1].1)
      else => tab.finger_up()
    }

    if step == comes { tab.finger_down(target, stray.0, stray.1, finger: 2) }
    if comes <= step <= goes {
      tab.finger_move(target, stray.0 + F64(step + 1), stray.1, finger: 2)
    }

    if step == goes { tab.finger_up(finger: 2) }
  }
}

test "a drag on the map or the dial is its first finger's, whenever a second comes and goes" {
  set_time_limit(10m)
  (comes, goes) = each((0, 0), (0, 1), (0, 2), (1, 1), (1, 2))
  tab = open_page(is_touch: true)
  for label in ["Pause", "Pink sand"] { tab.click(label) }
  drag_with_stray_finger(
    tab,
    css("canvas"),
    [(350.0, 270.0), (395.0, 270.0)],
    (550.0, 270.0),
    comes,
    goes,
  )
  expect loads_tipped(tab) == 3

  drag_with_stray_finger(
    tab,
    css("section > svg"),
    [(0.0, -30.0), (30.0, -30.0)],
    (-30.0, -30.0),
    comes,
    goes,
  )
  expect tab.is_visible("Swell 45° from the east")
}
