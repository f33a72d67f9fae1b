import shading { vec2 }
import ../rules/works

test "a work's rocks lie along the cells that it covers, from end to end" {
  (from, to) =
    each((vec2(42, 51), vec2(42, 18)), (vec2(80, 18), vec2(120, 38)), (vec2(0, 3), vec2(3, 3)))
  work = Work { kind: each(works.Kind.all), from, to }
  (rocks, covers) = (rocks_of(work, 0), works.covers_of([work]))
  covered = List
    .filled_by(grid.cell_count, cell => cell)
    .filter(cell => covers[cell] != :open)
    .map(cell => grid.center_of(cell))
  expect covered.size > 0
  expect covered.all(center => rocks.any(rock => (rock.place - center).length() < 1.2))
  expect rocks.all(rock => covered.any(center => (rock.place - center).length() < 1.2))
}
