// The helpers with which a test resizes the window, and finds what each panel covers.
import shading { Vec2, vec2 }
import test_tabs { BoundingBox, BrowserTab, css, wait }
import ../buildings
import ../rules/grid
import ../rules/towns { Town }
import ../scene/framing { Framing }
import ../streets

pub const sizes: List<(Int, Int)> = [(390, 800), (844, 390), (960, 600), (1280, 640), (1440, 900)]

pub fn fit(tab: BrowserTab, size: (Int, Int)) {
  tab.resize(size.0, size.1)
  wait(200ms)
}

pub fn window_of(size: (Int, Int)) -> BoundingBox {
  BoundingBox { x: 0.0, y: 0.0, width: F64(size.0), height: F64(size.1) }
}

pub fn is_within(box: BoundingBox, frame: BoundingBox) -> Bool {
  frame.x <= box.x <= frame.x + frame.width - box.width
    and frame.y <= box.y <= frame.y + frame.height - box.height
}

// The part of the map that's under a box, from its northwest corner to its southeast.
pub data Patch { from: Vec2, to: Vec2 }

pub fn patch_under(box: BoundingBox, map: BoundingBox) -> Patch {
  view = Framing(F32(map.width), F32(map.height))
  [a, b] = [(box.x, box.y), (box.x + box.width, box.y + box.height)].map(
    ((x, y)) => view.place_at(vec2(F32((x - map.x) / map.width), F32((y - map.y) / map.height)))
  ) else panic("there are two corners")
  Patch { from: vec2(min(a.x, b.x), min(a.y, b.y)), to: vec2(max(a.x, b.x), max(a.y, b.y)) }
}

fn Patch.distance_to(self, place: Vec2) -> F32 {
  (place - vec2(place.x.clamp(@from.x, @to.x), place.y.clamp(@from.y, @to.y))).length()
}

// No corner of a roof is further than this from its middle.
const roof_reach = 1.55

pub fn Patch.hides_a_building(self) -> Bool {
  buildings.lay_out().any(building => @distance_to(building.place) < roof_reach)
}

// The beach, the lagoon and the sea are all on the far side of the coast road.
pub fn Patch.hides_the_shore(self) -> Bool {
  for cell in 0..grid.cell_count {
    place = grid.center_of(cell)
    if @distance_to(place) < 0.5 and streets.setback_of(place) < 0.5 { return true }
  }

  false
}

fn Patch.is_beside(self, town: Town) -> Bool {
  nearest = copy buildings.lay_out().min_by(building => @distance_to(building.place))
  nearest is some(home) and home.town == town and @distance_to(home.place) < 8
}

// All that's wrong with having the towns' cards in these boxes, on the page as it now is.
pub fn layout_faults(tab: BrowserTab, cards: [BoundingBox]) -> List<Text> {
  map = tab.bounding_box(css("canvas"))
  panels = tab.bounding_boxes(css(".hint, .strip, .tools, header, section"))
  var faults = List<Text>()
  for k, card in cards {
    (town, patch) = (Town.all[k], patch_under(card, map))
    for (is_wrong, fault) in [
      (patch.hides_a_building(), "hides a building"),
      (patch.hides_the_shore(), "hides the shore"),
      (not patch.is_beside(town), "isn't beside its town"),
      (not is_within(card, map), "is cut off"),
      (cards[..k].any(other => card.overlaps(other)), "meets another card"),
      (panels.any(panel => card.overlaps(panel)), "meets a panel"),
    ] {
      if is_wrong { faults.push("{town.label}'s card {fault}") }
    }
  }

  for box in tab.bounding_boxes(css(".hint, .strip, .tools")) {
    patch = patch_under(box, map)
    if patch.hides_a_building() or patch.hides_the_shore() {
      faults.push("the tools hide the coast")
    }
  }

  faults
}
