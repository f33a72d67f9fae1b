// The waves in the sea past each end of the map. They're only for show, and move no sand.
import ./grid { columns, rows }
import ./pile { Pile }
import ./sand { Energy }
import ./waves { Percent, Train, Waves, blend, passing_over, reduce }

// The picture follows the waves for this many cells past each end.
pub const margin = 32

// `column` is the map's last at that end, and `outward` is the step that leads away from the map.
table End | column: Int | outward: Int {
  west    | 0           | -1
  east    | columns - 1 | 1
}

// Both margins share one list, since a loop on the GPU can only be sure of reading eight. This is
// where it has a cell of either. Columns are the map's, so the western margin's are negative.
pub fn index_of(column: Int, row: Int) -> Int {
  row * 2 * margin + margin + (if column < 0 { column } else { column - columns })
}

// The strength of the waves in each cell of the margins.
pub fn energy_of(waves: Waves, cells: [Pile]) -> List<Int> {
  var energy = List.filled(rows * 2 * margin, 0)
  for train in waves.trains {
    for end in End.all { roll_past(end, train, cells, edit energy) }
  }

  energy
}

// Where a train leaves the map, it takes its shadows with it. Where it comes in, it has none yet.
fn roll_past(end: End, train: Train, cells: [Pile], edit energy: List<Int>) {
  is_leaving = train.heading.x * F32(end.outward) > 0
  sideways = if is_leaving { train.sideways } else { 0 }
  var from_seaward: List<Energy> = List.filled(margin, train.open_sea)
  var unsheltered = train.open_sea
  for row in 0..rows {
    last_cell = row * columns + end.column
    passing = passing_over(cells[last_cell].total())
    var from_side = reduce(train.energy[last_cell], passing)
    for step in 0..margin {
      arriving = blend(from_seaward[step], from_side, sideways)
      column = end.column + (step + 1) * end.outward
      energy[index_of(column, row)] += blend(arriving, unsheltered, fading[step])
      from_side = reduce(arriving, passing)
      from_seaward[step] = from_side
    }

    unsheltered = reduce(unsheltered, passing)
  }
}

// How much of a shadow has faded, this many cells from the map. It all fades in the outer half of
// the margin, since the picture repeats the margin's last cell from there on.
fn fading_at(distance: Int) -> Percent {
  half = margin / 2
  max(distance - half, 0) * 100 / half
}

// It's worked out once, as the page is built, and not for every cell of every day.
const fading: List<Percent> = List.filled_by(margin, step => fading_at(step + 1))
