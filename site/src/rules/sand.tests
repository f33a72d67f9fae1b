const here = grid.cell_at(10, 10)
const east = grid.cell_at(11, 10)

fn one_heap() -> Sand {
  var cells = List.filled(cell_count, Pile {})
  cells[here] = Pile { natural: 600_000, pink: 200_000 }
  Sand(cells, Pile { natural: 5000, pink: 5000 }, Pile { violet: 250_000 })
}

fn everywhere(energy: Energy) -> List<Energy> { List.filled(cell_count, energy) }

test "a move carries each color to the next cell in proportion" {
  var sand = one_heap()
  sand.wash([Move { cell: here, route: :toward(:east), grains: 4000 }], everywhere(1000))
  expect sand.cells[east] == Pile { natural: 3000, pink: 1000 }
  expect sand.cells[here] == Pile { natural: 597_000, pink: 199_000 }
}

test "a cell's moves share one allowance" {
  var sand = one_heap()
  move = Move { cell: here, route: :toward(:east), grains: 4000 }
  sand.wash([move, move, move], everywhere(10))
  expect sand.cells[east].total() == 6000
}

test "sand that drifts into a calm cell stays there" {
  var sand = one_heap(), energy = everywhere(1000)
  energy[east] = 0
  sand.wash([here, east].map(cell => Move { cell, route: :toward(:east), grains: 4000 }), energy)
  expect sand.cells[east].total() == 4000
}

test "only natural sand arrives from past the ends, and only what's there" {
  var sand = one_heap()
  sand.wash([Move { cell: east, route: :arriving, grains: 9000 }], everywhere(1000))
  expect sand.cells[east] == Pile { natural: 5000 }
  sand.wash([Move { cell: here, route: :leaving, grains: 400 }], everywhere(1000))
  expect sand.past_ends == Pile { natural: 300, pink: 5100 }
}

test "filling stops at the top of the beach, or when the quarry runs out" {
  var sand = one_heap()
  expect sand.fill(here, :violet, pile.full) == 200_000
  expect sand.fill(east, :violet, pile.full) == 50_000
  expect sand.fill(east, :violet, pile.full) == 0
}

test "sand is counted as offshore where it's under water" {
  var sand = one_heap()
  sand.wash([Move { cell: here, route: :toward(:east), grains: 4000 }], everywhere(1000))
  expect sand.tally()
    == Tally { beaches: 796_000, offshore: 4000, past_ends: 10_000, quarry: 250_000 }
}
