// A lot is all the sand that one click or drag sends for. An undo takes back a whole lot.
import shading { Vec2, vec2 }
import ./grid { Cell, cell_count }
import ./pile { Color, Grains }
import ./sand { Sand, Source }
import ./works { Walls }

pub data Lot { color: Color, number: Int = 0 }

// `spot` is where a load falls, and `aim` is the place that the viewer pointed at.
pub data Target { spot: Vec2, aim: Vec2 }

pub fn Target.at(place: Vec2) -> Target { Target { spot: place, aim: place } }

// Whether the load may spread to a cell, which it mustn't across a wall from either place.
pub fn Target.reaches(self, cell: Cell, walls: Walls) -> Bool {
  not walls.lie_between(@spot, grid.center_of(cell))
    and not walls.lie_between(@aim, grid.center_of(cell))
}

// The grains that a load added to a cell.
pub data Layer { cell: Cell, grains: Grains }

// Where a lot's trucks have tipped so far, where that sand fell, and the day of the latest load.
pub data Delivery { spots: List<Vec2> = [], layers: List<Layer> = [], last_day: Int = 0 }

pub fn Delivery.grains(self) -> Grains { @layers.sum(layer => layer.grains) }

// Whether a source is across a wall from all the spots, and how far it is from the nearest that it
// isn't parted from, if there's one. The lower this is, the likelier that its sand is this lot's.
pub fn Delivery.remoteness_of(self, source: Source, walls: Walls) -> (Bool, F32) {
  ways = @spots.map(spot => match source {
    :cell(cell) => way_between(spot, grid.center_of(cell), walls)
    :past_ends => min(
      way_between(spot, vec2(0, spot.y), walls),
      way_between(spot, vec2(F32(grid.columns), spot.y), walls),
    )
  })

  ways.min() else panic("a delivery begins with a load")
}

fn way_between(spot: Vec2, place: Vec2, walls: Walls) -> (Bool, F32) {
  (walls.lie_between(spot, place), (place - spot).length())
}

pub spec fn grains_in(cell: Int, layers: [Layer]) -> Int {
  layers.sum(layer => if layer.cell == cell { layer.grains } else { 0 })
}

// Outside the quarry, the only difference between the two is these layers, of this color.
pub spec fn is_layered(with_them: Sand, without: Sand, color: Color, layers: [Layer]) -> Bool {
  with_them.past_ends == without.past_ends and every cell in 0..cell_count {
    every dye: Color {
      with_them.cells[cell].count(dye)
        == without.cells[cell].count(dye) + (if dye == color { grains_in(cell, layers) } else { 0 })
    }
  }
}

// Each cell has as much of the color as those layers put there.
pub spec fn are_in_place(layers: [Layer], color: Color, sand: Sand) -> Bool {
  every cell in 0..cell_count { sand.cells[cell].count(color) >= grains_in(cell, layers) }
}

// Takes to the quarry as much of each layer as its cell still has, and returns how much that was.
pub fn lift(edit sand: Sand, color: Color, layers: [Layer]) -> Grains {
  claim sand.supply == old sand.supply and result <= layers.sum(layer => layer.grains)
  claim sand.quarry.count(color) == (old sand).quarry.count(color) + result
  claim if are_in_place(layers, color, old sand) {
    is_layered(old sand, sand, color, layers) and result == layers.sum(layer => layer.grains)
  }

  var lifted: Grains = 0
  for done, layer in layers {
    invariant if are_in_place(layers, color, old sand) {
      is_layered(old sand, sand, color, layers[..done])
        and lifted == layers[..done].sum(earlier => earlier.grains)
    }

    prove grains_in(layer.cell, layers[..done + 1]) <= grains_in(layer.cell, layers)
    lifted += sand.dig(:cell(layer.cell), color, layer.grains)
  }

  lifted
}

// Takes this much to the quarry, emptying each source of that color before it goes to the next.
pub fn gather(edit sand: Sand, color: Color, grains: Grains, sources: [Source]) {
  proved require every source: Source { sand.count_at(source, color) == 0 or sources.has(source) }
  claim sand.supply == old sand.supply
  claim sand.quarry.count(color)
    == min((old sand).quarry.count(color) + grains, sand.supply.count(color))

  var owed = grains
  for done, source in sources {
    invariant sand.quarry.count(color) + owed == (old sand).quarry.count(color) + grains
    invariant every other: Source {
      owed == 0 or sand.count_at(other, color) == 0 or sources[done..].has(other)
    }

    owed -= sand.dig(source, color, owed)
  }

  prove owed == 0 or sand.count_at(:past_ends, color) == 0
  prove owed == 0 or every cell in 0..cell_count { sand.count_at(:cell(cell), color) == 0 }
  prove owed == 0 or sand.cells.sum(pile => pile.count(color)) == 0
}
