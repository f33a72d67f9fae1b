// The map is a grid of square cells, in rows from the open sea in the north to the land in the
// south. A place on it is measured in cells from the northwest corner.
import shading { Vec2, vec2 }

pub const columns = 192
pub const rows = 80
pub const cell_count = columns * rows
pub const cell_meters = 10

pub type Cell = Int where 0 <= it < cell_count

pub table Side | dx: Int | dy: Int {
  north        | 0       | -1
  east         | 1       | 0
  south        | 0       | 1
  west         | -1      | 0
}

// Past an edge of the map, this is the nearest cell inside.
pub fn cell_at(column: Int, row: Int) -> Cell {
  row.clamp(0, rows - 1) * columns + column.clamp(0, columns - 1)
}

pub fn cell_under(place: Vec2) -> Cell {
  cell_at(place.x.to_int_clamped(0, columns), place.y.to_int_clamped(0, rows))
}

pub fn center_of(cell: Cell) -> Vec2 { vec2(F32(cell % columns), F32(cell / columns)) + 0.5 }

pub spec fn is_at_end(cell: Int) -> Bool { cell % columns == 0 or cell % columns == columns - 1 }

// A cell on an edge of the map is its own neighbor on that side.
pub fn neighbor(cell: Cell, side: Side) -> Cell {
  claim (result % columns - cell % columns).abs() + (result / columns - cell / columns).abs() <= 1

  cell_at(cell % columns + side.dx, cell / columns + side.dy)
}

// The cells whose centers are within reach of a place, with the nearest first.
pub fn cells_around(place: Vec2, reach: F32) -> List<Cell> {
  var near = List<Cell>()
  for cell in 0..cell_count {
    if (center_of(cell) - place).length() <= reach { near.push(cell) }
  }

  near.sorted_by(cell => (center_of(cell) - place).length())
}

// How far a place is from the nearest point of the straight line between two others.
pub fn distance_to_line(place: Vec2, from: Vec2, to: Vec2) -> F32 {
  along = (place - from).dot(to - from) / max((to - from).length_squared(), 0.0001)
  (place - from.mix(to, shading.saturate(along))).length()
}

expect distance_to_line(vec2(2, 3), vec2(0, 0), vec2(4, 0)) == 3
expect distance_to_line(vec2(7, 4), vec2(0, 0), vec2(4, 0)) == 5
expect neighbor(cell_at(5, 7), :north) == cell_at(5, 6)
expect neighbor(cell_at(columns - 1, 7), :east) == cell_at(columns - 1, 7)
expect cell_under(vec2(-3, 2.9)) == cell_at(0, 2)

test "a cell is under its own center" (cell: Cell) { expect cell_under(center_of(cell)) == cell }
