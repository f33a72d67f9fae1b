// The notices: how long each stays, and that none hides anything.
import test_tabs { BrowserTab, becomes_true, css, wait }
import ./boxes { fit, is_within, patch_under, sizes, window_of }
import ./steps {
  choose_on_opening_page, click_map, click_with, drag_with, fast_forward, notices_in, open_page,
  undo_by, untouched,
}

with test_tabs

test "the latest notice has the hint's place for five seconds, and is heard in Help too" {
  set_time_limit(10m)
  tab = open_page(is_paused: true)
  for _ in 0..2 {
    click_with(tab, "Remove", 100.0, 20.0)
    wait(4s)
    expect notices_in(tab) == ["There's no wall or barrier there."] and tab.count(css(".hint")) == 0
  }

  tab.click("Help")
  expect tab.texts(css("dialog [role=status]")) == ["There's no wall or barrier there."]
  tab.click("Back to the beach")
  wait(1.1s)
  expect notices_in(tab).is_empty() and tab.count(css(".hint")) == 1
}

test "a notice makes way for the inquiry's strip" {
  set_time_limit(10m)
  tab = open_page(is_paused: true)
  click_with(tab, "Remove", 100.0, 20.0)
  choose_on_opening_page(tab)
  expect notices_in(tab).is_empty()
  tab.click("Close")
  expect notices_in(tab) == ["There's no wall or barrier there."]
}

// All that's wrong with the notices that are now shown.
fn notice_faults(tab: BrowserTab, size: (Int, Int)) -> List<Text> {
  window = window_of(size)
  others = tab.bounding_boxes(css("li, .strip, .tools, header, section"))
  notices = tab.bounding_boxes(css(".notice"))
  var faults = List<Text>()
  if notices.size != 1 { faults.push("there are {notices.size} notices") }
  for notice in notices {
    patch = patch_under(notice, tab.bounding_box(css("canvas")))
    for (is_wrong, fault) in [
      (not is_within(notice, window) or tab.overflows_horizontally(css(".notice")), "isn't whole"),
      (patch.hides_a_building() or patch.hides_the_shore(), "hides the coast"),
      (others.any(other => notice.overlaps(other)), "covers a card or a control"),
    ] {
      if is_wrong { faults.push("a notice {fault}") }
    }
  }

  faults.map(fault => "at {size.0}x{size.1} {fault}")
}

test "at five sizes, three quick undos show one notice, which covers nothing" {
  set_time_limit(10m)
  tab = open_page(story: untouched, is_paused: true)
  tab.click("Barrier")
  for k in 0..15 { click_map(tab, 10.0 + F64(k) * 8.0, 25.0) }
  var faults = List<Text>()
  for size in sizes {
    fit(tab, size)
    for _ in 0..3 { undo_by(tab, "z") }
    expect notices_in(tab).last() == "Undone: the barrier is taken away."
    faults.append(notice_faults(tab, size))
  }

  expect faults.join(", ") == ""
}

fn expect_clear_notice(tab: BrowserTab, text: Str) {
  expect becomes_true(4s, () => notices_in(tab).last() == text)
  for size in sizes {
    fit(tab, size)
    expect notice_faults(tab, size).join(", ") == ""
  }

  fit(tab, (960, 600))
}

test "at five sizes, with a mouse or a finger, each of the longer notices covers nothing" {
  set_time_limit(10m)
  tab = open_page(story: untouched, is_paused: true, is_touch: each(false, true))
  drag_with(tab, "Rock wall", (48.0, 34.0), (92.0, 34.0))
  for _ in 0..4 { click_with(tab, "Orange sand", 70.0, 36.0) }
  expect_clear_notice(
    tab,
    "A truck had no room to tip all its sand, so the rest goes back to the quarry.",
  )

  fast_forward(tab, 2.5s)
  tab.click("Undo")
  expect_clear_notice(tab, "The orange sand has been on the coast too long to take back.")

  drag_with(tab, "Rock wall", (76.0, 16.0), (120.0, 16.0))
  click_with(tab, "Orange sand", 98.0, 14.0)
  expect_clear_notice(tab, "No truck goes there, since a wall cuts it off from the shore.")
}
