// The ledger of all the world's sand. Other modules may ask for any move at all. This one decides
// how much of it happens, so that they can't make sand, lose it, or move it without waves.
import ./grid { Cell, Side, cell_count }
import ./pile { Color, Grains, Pile, sea_level }

// The strength of the waves, in thousandths of the worst storm's.
pub const storm_energy = 1000
pub type Energy = Int where 0 <= it <= storm_energy

// The most sand that waves of this strength can shift from a cell in a day.
pub fn allowance(energy: Energy) -> Grains {
  claim result * storm_energy * 100 == energy * pile.full * 60

  energy * 600
}

// `leaving` and `arriving` go to and from the shore that lies past the map's ends.
pub type Route = toward(Side) | leaving | arriving
pub data Move { cell: Cell, route: Route, grains: Grains }

pub spec fn Move.leads_into(self, cell: Int) -> Bool {
  @route is :toward(side) and grid.neighbor(@cell, side) == cell
}

// A move as it was really made, with the grains that it took. Only proofs keep these. They let a
// claim speak of the sand that passes through a cell, which the cell's height doesn't show.
pub data Haul { cell: Cell, route: Route, load: Pile }

// What a haul adds to a cell, of one color. It's negative where the sand came from.
pub spec fn Haul.change_to(self, cell: Int, color: Color) -> Int {
  grains = @load.count(color)
  here = if cell == @cell { grains } else { 0 }
  match @route {
    :toward(side) => (if cell == grid.neighbor(@cell, side) { grains } else { 0 }) - here
    :leaving => -here
    :arriving => here
  }
}

// The hauls account for every grain, of every color, by which each cell has changed.
pub spec fn accounts_for(hauls: [Haul], before: [Pile], after: [Pile]) -> Bool {
  before.size == after.size and every cell in 0..before.size {
    every color: Color {
      after[cell].count(color)
        == before[cell].count(color) + hauls.sum(haul => haul.change_to(cell, color))
    }
  }
}

// All the sand that a cell has moved, wherever that sand began the day.
pub spec fn moved_by(cell: Int, hauls: [Haul]) -> Int {
  hauls.sum(haul => if haul.cell == cell { haul.load.total() } else { 0 })
}

pub spec fn hauled(cell: Int, route: Route, hauls: [Haul]) -> Int {
  hauls.sum(haul => if haul.cell == cell and haul.route == route { haul.load.total() } else { 0 })
}

pub spec fn asked(cell: Int, route: Route, moves: [Move]) -> Int {
  moves.sum(move => if move.cell == cell and move.route == route { move.grains } else { 0 })
}

pub type Sand {
  pub readonly cells: List<Pile>,
  pub readonly past_ends: Pile,
  pub readonly quarry: Pile,
  pub readonly supply: Pile,
}
  claim @cells.size == cell_count
  // Every grain of every color is on the map, past its ends or still in the quarry.
  claim every color: Color {
    @cells.sum(pile => pile.count(color)) + @past_ends.count(color) + @quarry.count(color)
      == @supply.count(color)
  }

pub fn Sand.new(take cells: List<Pile>, past_ends: Pile, quarry: Pile) -> Sand {
  require cells.size == cell_count

  var supply = past_ends
  supply.add(quarry)
  for pile in cells { supply.add(pile) }
  Sand { cells, past_ends, quarry, supply }
}

// Makes a day's moves in order, cutting them short once a cell has used up its allowance.
pub fn Sand.wash(edit self, moves: [Move], energy: [Energy]) {
  require energy.size == cell_count
  claim @supply == old @supply and @quarry == old @quarry

  // A cell that's in a dead calm, and that no move leads into, stays exactly as it was.
  claim every cell in 0..cell_count {
    if energy[cell] == 0 and every move in moves { not move.leads_into(cell) } {
      @cells[cell] == (old @cells)[cell]
    }
  }

  // No cell moves more than its allowance in all, so none can lose more. Nor does one move more
  // along any route than it was asked to.
  claim any hauls: List<Haul> {
    accounts_for(hauls, old @cells, @cells) and every cell in 0..cell_count {
      moved_by(cell, hauls) <= allowance(energy[cell])
        and every route: Route { hauled(cell, route, hauls) <= asked(cell, route, moves) }
    }
  }

  var spent = List.filled(cell_count, 0)
  spec var hauls: List<Haul> = []
  for made, move in moves {
    invariant accounts_for(hauls, old @cells, @cells)
    invariant every cell in 0..cell_count {
      every route: Route {
        hauled(cell, route, hauls) <= asked(cell, route, moves[..made])
      }
    }

    invariant every cell in 0..cell_count { moved_by(cell, hauls) <= spent[cell] }
    invariant every cell in 0..cell_count { spent[cell] <= allowance(energy[cell]) }

    grains = min(move.grains, allowance(energy[move.cell]) - spent[move.cell])
    spent[move.cell] += grains
    load = @carry(move.cell, move.route, grains)
    spec hauls = hauls + [Haul { cell: move.cell, route: move.route, load }]
  }
}

fn Sand.carry(edit self, cell: Cell, route: Route, most: Grains) -> Pile {
  claim @supply == old @supply and @quarry == old @quarry
  claim result.total() <= most
  claim every other in 0..cell_count {
    every color: Color {
      @cells[other].count(color)
        == (old @cells)[other].count(color)
          + Haul { cell, route, load: result }.change_to(other, color)
    }
  }

  match route {
    :toward(side) => {
      load = @cells[cell].scoop(most)
      @cells[cell].remove(load)
      @cells[grid.neighbor(cell, side)].add(load)
      load
    }
    :leaving => {
      load = @cells[cell].scoop(most)
      @cells[cell].remove(load)
      @past_ends.add(load)
      load
    }
    :arriving => {
      load = @past_ends.pick(:natural, most)
      @past_ends.remove(load)
      @cells[cell].add(load)
      load
    }
  }
}

// Fills a cell from the quarry, up to the top of the beach, and returns how much that took.
pub fn Sand.fill(edit self, cell: Cell, color: Color, most: Grains) -> Grains {
  claim @supply == old @supply and result <= most
  claim @quarry.count(color) == (old @quarry).count(color) - result
  claim @cells[cell].count(color) == (old @cells)[cell].count(color) + result
  claim @cells[cell].total() == (old @cells)[cell].total() + result
  claim every other in 0..cell_count { other == cell or @cells[other] == (old @cells)[other] }

  room = max(pile.full - @cells[cell].total(), 0)
  load = @quarry.pick(color, min(most, room))
  @quarry.remove(load)
  @cells[cell].add(load)
  load.total()
}

// Where sand can lie once it has left the quarry.
pub type Source = cell(Cell) | past_ends

pub fn Sand.count_at(self, source: Source, color: Color) -> Grains {
  match source {
    :cell(cell) => @cells[cell].count(color)
    :past_ends => @past_ends.count(color)
  }
}

// Takes sand of one color back to the quarry, and returns how much there was to take.
pub fn Sand.dig(edit self, source: Source, color: Color, most: Grains) -> Grains {
  claim @supply == old @supply and result == min(most, old @count_at(source, color))
  claim every dye: Color {
    moved = if dye == color { result } else { 0 }
    @quarry.count(dye) == (old @quarry).count(dye) + moved
      and @past_ends.count(dye)
        == (old @past_ends).count(dye) - (if source == :past_ends { moved } else { 0 })
      and every cell in 0..cell_count {
        @cells[cell].count(dye)
          == (old @cells)[cell].count(dye)
            - (if source is :cell(dug) and dug == cell { moved } else { 0 })
      }
  }

  load = match source {
    :cell(cell) => @cells[cell].pick(color, most)
    :past_ends => @past_ends.pick(color, most)
  }

  match source {
    :cell(cell) => @cells[cell].remove(load)
    :past_ends => @past_ends.remove(load)
  }

  @quarry.add(load)
  load.total()
}

// The beaches include the sandy ground that the towns stand on.
pub data Tally {
  beaches: Grains = 0,
  offshore: Grains = 0,
  past_ends: Grains = 0,
  quarry: Grains = 0,
}

pub spec fn dry_grains(pile: Pile) -> Int {
  if pile.total() >= sea_level { pile.total() } else { 0 }
}

pub fn Sand.tally(self) -> Tally {
  claim result.beaches + result.offshore + result.past_ends + result.quarry == @supply.total()
  claim result.past_ends == @past_ends.total() and result.quarry == @quarry.total()
  claim result.beaches == @cells.sum(dry_grains)

  var dry = Pile {}, wet = Pile {}
  for counted, pile in @cells {
    invariant every color: Color {
      dry.count(color) + wet.count(color) == @cells[..counted].sum(other => other.count(color))
    }

    invariant dry.total() == @cells[..counted].sum(dry_grains)

    if pile.is_dry() { dry.add(pile) } else { wet.add(pile) }
  }

  Tally {
    beaches: dry.total(),
    offshore: wet.total(),
    past_ends: @past_ends.total(),
    quarry: @quarry.total(),
  }
}
