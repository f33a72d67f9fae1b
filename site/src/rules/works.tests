import shading { vec2 }
import ./coast { Coast }
import ./grid { Side, cell_at, center_of }
import ./lots { Lot, target_at }

// A place on the map, in tenths of a cell.
data FinePlace { x: Int, y: Int } where 0 <= x <= 1920 and 0 <= y <= 800

fn FinePlace.place(self) -> Vec2 { vec2(F32(@x), F32(@y)) / 10 }

// Whether two places are on opposite sides of the line through two others, or on it.
fn are_astride(a: Vec2, b: Vec2, from: Vec2, to: Vec2) -> Bool {
  across = (to - from).perpendicular()
  (a - from).dot(across) * (b - from).dot(across) <= 0
}

test "a work covers a strip two cells wide, with rounded ends" {
  covers = covers_of([Work { kind: :barrier, from: vec2(10, 20), to: vec2(14, 20) }])
  expect covers.count(cover => cover != :open) == 12
  for column in 9..15 {
    expect covers[cell_at(column, 19)] == :barrier and covers[cell_at(column, 20)] == :barrier
  }
}

test "no step from a cell to the next crosses a wall without meeting it" (
  start: FinePlace,
  end: FinePlace,
) {
  (from, to) = (start.place(), end.place())
  covers = covers_of([Work { kind: :wall, from, to }])
  for cell in 0..cell_count {
    for side in [Side.east, :south] {
      next = grid.neighbor(cell, side)
      (here, there) = (center_of(cell), center_of(next))
      is_in_line = (to - from).perpendicular().dot(there - here) == 0
      if not is_in_line
          and are_astride(here, there, from, to)
          and are_astride(from, to, here, there) {
        expect covers[cell] == :wall or covers[next] == :wall
      }
    }
  }
}

// How far a truck is from the middle of a wall, in tenths of a cell.
type Offset = Int where -60 <= it <= 60

test "no load is tipped through a wall, at any angle" (
  end: FinePlace,
  east: Offset,
  south: Offset,
) {
  set_time_limit(10m)
  middle = vec2(96, 18)
  along = (end.place() - middle).normalize_or_zero() * 8
  (from, to) = (middle - along, middle + along)
  place = middle + vec2(F32(east), F32(south)) / 10
  var shore = Coast()
  shore.build(Work { kind: :wall, from, to })
  for _ in 0..6 {
    expect shore.tip_load(target_at(place), Lot { color: :pink }) == coast.load
  }

  // A place on the wall itself is on both its sides.
  if grid.distance_to_line(place, from, to) < half_width { return }
  for cell, pile in shore.sand.cells {
    there = center_of(cell)
    is_in_line = along.perpendicular().dot(there - place) == 0
    if not is_in_line
        and are_astride(place, there, from, to)
        and are_astride(from, to, place, there) {
      expect pile.pink == 0
    }
  }
}
