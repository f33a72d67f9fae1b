// Help: what it explains, and its copy of the ghost's key and the sand's figures.
import shading { vec2 }
import test_tabs { BrowserTab, css, open_tab, wait }
import ../scene/framing { Framing }
import ./boxes { fit }
import ./steps { number_in, open_page, start_over, untouched }

with test_tabs

test "Help explains the inquiry, and lists its key" {
  tab = open_tab("/")
  tab.press("?")
  expect tab.has_text(css("dialog"), "“Who took it?” opens an inquiry.")
  expect tab.has_text(css("dl.shortcuts"), "Who took it?") and tab.texts(css("kbd kbd")).has("W")
}

test "Help explains undo, and lists its keys" {
  tab = open_tab("/")
  tab.press("?")
  expect tab.has_text(css("dialog"), "“Undo” takes back your latest click or drag")
  expect tab.has_text(css("dialog"), "Sand can only be taken back for 180 days")
  expect tab.has_text(css("dl.shortcuts"), "Undo")
  expect tab.texts(css("kbd kbd")).count(key => key == "Z") == 2
}

const key_labels: List<Text> = ["without your works", "gained", "lost"]

fn sand_in_help(tab: BrowserTab) -> List<Int> {
  tab.click("Help")
  expect key_labels.all(label => tab.count(css("dialog span", text: label)) == 1)
  shown = tab.texts(css("dialog .sand dd"))
  tab.click("Back to the beach")
  shown.map(figure => number_in(figure))
}

test "on a phone, Help has the ghost's key and the sand's figures, which follow a truck" {
  set_time_limit(10m)
  tab = open_page(is_touch: true)
  fit(tab, (390, 800))
  for label in ["Pause", "Pink sand"] { tab.click(label) }
  start_over(tab, untouched)
  expect sand_in_help(tab)[3..] == [1_080_000, 14_546_079]

  map = tab.bounding_box(css("canvas"))
  beach = Framing(F32(map.width), F32(map.height)).spot_of(vec2(63, 37))
  tab.finger_down(css("canvas"), map.width * beach.x, map.height * beach.y)
  tab.finger_up()
  wait(3s)
  after = sand_in_help(tab)
  expect after[3..] == [1_074_000, 14_546_079] and after[..4].sum() == after[4]
}

// These are on each side of every width and height at which the page leaves something out.
test "in any window, Help has the key and the sand's figures just as a large page shows them" {
  set_time_limit(10m)
  tab = open_page()
  tab.click("Pause")
  wait(300ms)
  shown = tab.texts(css(".key span, section :is(h2, dt, dd)"))
  expect shown.size == 14
  tab.click("Help")
  for width in [320, 760, 761, 940, 941] {
    for height in [390, 500, 501, 1000] {
      fit(tab, (width, height))
      expect tab.texts(css("dialog :is(.key span, .sand :is(h2, dt, dd))")) == shown
      expect not tab.overflows_horizontally(css("dialog"))
    }
  }
}
