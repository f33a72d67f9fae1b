// A lot is all the sand that one click or drag sends for. An undo takes back a whole lot.
import shading { Vec2 }
import ./grid { Cell }
import ./pile { Color, Grains }
import ./sand { Source }

pub data Lot { color: Color, number: Int = 0 }

// The grains that a load added to a cell.
pub data Layer { cell: Cell, grains: Grains }

// Where a lot's trucks have tipped so far, and where that sand fell.
pub data Delivery { spots: List<Vec2> = [], layers: List<Layer> = [] }

pub fn Delivery.grains(self) -> Grains { @layers.sum(layer => layer.grains) }

// How far it is from the nearest of the spots.
pub fn Delivery.distance_to(self, source: Source) -> F32 {
  distances = @spots.map(spot => match source {
    :cell(cell) => (grid.center_of(cell) - spot).length()
    :past_ends => min(spot.x, F32(grid.columns) - spot.x)
  })

  distances.min() else panic("a delivery begins with a load")
}
