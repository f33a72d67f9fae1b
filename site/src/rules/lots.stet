// A lot is all the sand that one click or drag sends for. An undo takes back a whole lot.
import shading { Vec2 }
import ./grid { Cell, cell_count }
import ./pile { Color, Grains }
import ./sand { Sand }
import ./works { Walls }

pub data Lot { color: Color, number: Int = 0 }

// `spot` is where a load falls, and `aim` is the place that the viewer pointed at.
pub data Target { spot: Vec2, aim: Vec2 }

// Whether the load may spread to a cell, which it mustn't across a wall from either place.
pub fn Target.reaches(self, cell: Cell, walls: Walls) -> Bool {
  not walls.lie_between(@spot, grid.center_of(cell))
    and not walls.lie_between(@aim, grid.center_of(cell))
}

// The grains that a load added to a cell.
pub data Layer { cell: Cell, grains: Grains }

// Where a lot's trucks have tipped so far, where that sand fell, and the day of the latest load.
pub data Delivery { spots: List<Vec2> = [], layers: List<Layer> = [], last_day: Int = 0 }

pub fn Delivery.grains(self) -> Grains { @layers.sum(layer => layer.grains) }

pub spec fn grains_in(cell: Int, layers: [Layer]) -> Int {
  layers.sum(layer => if layer.cell == cell { layer.grains } else { 0 })
}

// Outside the quarry, the only difference between the two is these layers, of this color.
pub spec fn is_layered(with_them: Sand, without: Sand, color: Color, layers: [Layer]) -> Bool {
  with_them.past_ends == without.past_ends and every cell in 0..cell_count {
    every dye: Color {
      with_them.cells[cell].count(dye)
        == without.cells[cell].count(dye) + (if dye == color { grains_in(cell, layers) } else { 0 })
    }
  }
}

// Each cell has as much of the color as those layers put there.
pub spec fn are_in_place(layers: [Layer], color: Color, sand: Sand) -> Bool {
  every cell in 0..cell_count { sand.cells[cell].count(color) >= grains_in(cell, layers) }
}
