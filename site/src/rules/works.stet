// The walls and barriers that people build.
import shading { Vec2 }
import ./grid { Cell, cell_count }
import ./waves { Cover }

// A work is wide enough to leave no gap between its cells, at whatever angle it's laid.
pub const half_width = 1.0

pub table Kind | cover: Cover {
  wall         | :wall
  barrier      | :barrier
}

pub data Work { kind: Kind, from: Vec2, to: Vec2 }

pub fn Work.distance_to(self, place: Vec2) -> F32 { grid.distance_to_line(place, @from, @to) }

pub fn Work.stands_in(self, cell: Cell) -> Bool { @distance_to(grid.center_of(cell)) < half_width }

// Whether the straight line between two places meets it. A place on the work itself is on both its
// sides.
pub fn Work.lies_between(self, first: Vec2, second: Vec2) -> Bool {
  if min(@distance_to(first), @distance_to(second)) < half_width { return false }
  is_crossed = lie_astride(first, second, @from, @to) and lie_astride(@from, @to, first, second)
  is_crossed or [@from, @to].any(end => grid.distance_to_line(end, first, second) < half_width)
}

// Whether two places are on opposite sides of the line through two others.
fn lie_astride(first: Vec2, second: Vec2, from: Vec2, to: Vec2) -> Bool {
  across = (to - from).perpendicular()
  (first - from).dot(across) * (second - from).dot(across) < 0
}

// Whether it would only be laid on top of another of its kind. There's some slack, since the hand
// and the shore both move a little between two clicks.
pub fn Work.repeats(self, other: Work) -> Bool {
  @kind == other.kind and max(other.distance_to(@from), other.distance_to(@to)) < half_width * 1.5
}

// The walls among some works, since only a wall keeps sand to one side. They're picked out once for
// a job that asks about many places, and aren't kept.
pub type Walls { list: List<Work> }

pub fn Walls.new(works: [Work]) -> Walls {
  Walls { list: works.filter(work => work.kind == :wall) }
}

pub fn Walls.lie_between(self, first: Vec2, second: Vec2) -> Bool {
  @list.any(wall => wall.lies_between(first, second))
}

pub fn Walls.stand_in(self, cell: Cell) -> Bool { @list.any(wall => wall.stands_in(cell)) }

// Every work covers its cells, and nothing else covers any. Where a wall and a barrier cross, it's
// the wall.
pub spec fn are_covers_of(covers: [Cover], works: [Work]) -> Bool {
  covers.size == cell_count
    and every cell in 0..cell_count { covers[cell] == cover_in(cell, works) }
}

spec fn cover_in(cell: Cell, works: [Work]) -> Cover {
  if works.any(work => work.kind == :wall and work.stands_in(cell)) { return :wall }
  if works.any(work => work.kind == :barrier and work.stands_in(cell)) { :barrier } else { :open }
}

pub fn covers_of(works: [Work]) -> List<Cover> {
  claim are_covers_of(result, works)

  var covers = List.filled(cell_count, Cover.open)
  for work in works {
    for cell in 0..cell_count {
      if covers[cell] != :wall and work.stands_in(cell) { covers[cell] = work.kind.cover }
    }
  }

  covers
}
