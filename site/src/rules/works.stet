// The walls and barriers that people build.
import shading { Vec2 }
import ./grid { cell_count }
import ./waves { Cover }

// A work is wide enough to leave no gap between its cells, at whatever angle it's laid.
pub const half_width = 1.0

pub table Kind | cover: Cover {
  wall         | :wall
  barrier      | :barrier
}

pub data Work { kind: Kind, from: Vec2, to: Vec2 }

pub fn Work.distance_to(self, place: Vec2) -> F32 { grid.distance_to_line(place, @from, @to) }

// What stands in each cell. Where a wall and a barrier cross, it's the wall.
pub fn covers_of(works: [Work]) -> List<Cover> {
  var covers = List.filled(cell_count, Cover.open)
  for work in works {
    for cell in 0..cell_count {
      if covers[cell] != :wall and work.distance_to(grid.center_of(cell)) < half_width {
        covers[cell] = work.kind.cover
      }
    }
  }

  covers
}
