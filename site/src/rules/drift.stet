// Where the waves would take the sand in a day. Each cell looks only at its own waves and at its
// neighbors, and beaches, spits and bars all come from that. The ledger has the last word.
import shading { Vec2, saturate, vec2 }
import ./geography
import ./grid { Cell, Side, cell_count }
import ./pile { Grains, Pile }
import ./sand { Energy, Move, asked, storm_energy }
import ./waves { Cover, Waves }

// These are shares of a full cell that the worst storm moves in a day. They can't be much higher: a
// slump rate of 0.2 overshoots, and the surf then seesaws from day to day.
const longshore_rate = 0.5
const slump_rate = 0.18
const shoreward_rate = 0.03

// The sand as the day begins, where a height of 1 is the top of the beach.
type Bed { heights: List<F32>, covers: [Cover] }
  claim @heights.size == cell_count and @covers.size == cell_count

fn Bed.new(cells: [Pile], covers: [Cover]) -> Bed {
  require cells.size == cell_count and covers.size == cell_count

  Bed { heights: cells.map(pile => pile.height()), covers }
}

// The sand that a cell would send to one side. Of all the waves, this is given only the strength
// and the heading of those in that cell, so the open sea's can have no part in it. Claims hold
// `plan` to it.
pub fn stirred(
  cells: [Pile],
  covers: [Cover],
  cell: Cell,
  side: Side,
  energy: Energy,
  heading: Vec2,
) -> Grains {
  Bed(cells, covers).stir(cell, energy, heading)[Int(side)]
}

// Sand never goes into a wall, and only leaves the map or arrives on it at one of its ends.
pub spec fn is_possible(move: Move, covers: [Cover]) -> Bool {
  require covers.size == cell_count

  match move.route {
    :toward(side) => covers[grid.neighbor(move.cell, side)] != :wall
    :leaving | :arriving => grid.is_at_end(move.cell)
  }
}

pub fn plan(cells: [Pile], covers: [Cover], waves: Waves) -> List<Move> {
  require cells.size == cell_count and covers.size == cell_count
  claim every cell in 0..cell_count {
    every side: Side {
      asked(cell, :toward(side), result)
        == stirred(cells, covers, cell, side, waves.energy[cell], waves.heading(cell))
    }
  }

  claim every move in result { is_possible(move, covers) }

  bed = Bed(cells, covers)
  var moves = List<Move>()
  for cell in 0..cell_count {
    invariant every other in 0..cell_count {
      every side: Side {
        asked(other, :toward(side), moves)
          == if other < cell {
            stirred(cells, covers, other, side, waves.energy[other], waves.heading(other))
          } else {
            0
          }
      }
    }

    if bed.is_stirred(cell, waves.energy[cell]) {
      propose(cell, bed.stir(cell, waves.energy[cell], waves.heading(cell)), edit moves)
    }
  }

  for row in 0..grid.rows {
    for cell in [grid.cell_at(0, row), grid.cell_at(grid.columns - 1, row)] {
      moves.push(trade_past_end(cell, cells[cell]))
    }
  }

  moves
}

fn propose(cell: Cell, sent: [Grains; 4], edit moves: List<Move>) {
  claim every other in 0..cell_count {
    every side: Side {
      asked(other, :toward(side), moves)
        == asked(other, :toward(side), old moves)
          + (if other == cell { sent[Int(side)] } else { 0 })
    }
  }

  claim every move in moves {
    (old moves).has(move)
      or (move.cell == cell and move.route is :toward(side) and sent[Int(side)] > 0)
  }

  for side in Side.all {
    grains = sent[Int(side)]
    if grains > 0 { moves.push(Move { cell, route: :toward(side), grains }) }
  }
}

// The shore past the map's ends keeps its shape, so it takes any surplus and makes up any lack. It
// trades half each day, since the drift is evening out the same cell and the two would overshoot.
fn trade_past_end(cell: Cell, pile: Pile) -> Move {
  surplus = pile.total() - geography.sand_at(cell)
  Move { cell, route: if surplus > 0 { :leaving } else { :arriving }, grains: surplus.abs() / 2 }
}

fn Bed.is_stirred(self, cell: Cell, energy: Energy) -> Bool {
  energy > 0 and @heights[cell] > 0.001
}

// Sand that the waves have stirred up goes where they push it, and also slumps downhill. Returns
// how much goes to each side.
fn Bed.stir(self, cell: Cell, energy: Energy, heading: Vec2) -> [Grains; 4] {
  claim if not @is_stirred(cell, energy) {
    every grains in result { grains == 0 }
  }

  claim every side: Side {
    if @covers[grid.neighbor(cell, side)] == :wall { result[Int(side)] == 0 }
  }

  var sent: [Grains; 4] = [0; 4]
  if not @is_stirred(cell, energy) { return sent }
  strength = F32(energy) / storm_energy
  height = @heights[cell]
  push = wave_push(height, @uphill(cell), heading, strength)
  for side in Side.all {
    next = grid.neighbor(cell, side)
    if @covers[next] == :wall { continue }
    room = saturate((1.05 - @heights[next]) * 5)
    pushed = max(push.x * F32(side.dx) + push.y * F32(side.dy), 0) * room
    slumped = max(height - @heights[next], 0) * slump_rate
    sent[Int(side)] = ((pushed + slumped) * strength * pile.full).to_int_clamped(0, pile.full)
  }

  sent
}

fn wave_push(height: F32, uphill: Vec2, heading: Vec2, strength: F32) -> Vec2 {
  // Sand is loosest in the surf, halfway between the seabed and the top of the beach.
  looseness = max(height * (1 - height), 0)

  // The slanting part of a wave runs along the shore, and is weak where the shore faces away.
  facing = heading.dot(uphill)
  longshore = (heading - uphill * facing) * (saturate(0.25 + facing) * min(height * 2, 1))

  // Gentle waves pile a beach up steeply. Storms don't, so they leave its sand offshore.
  piling = uphill * (slump_rate / (0.8 + strength * 1.1))
  shoreward = vec2(0, shoreward_rate * (1 - height) * (1 - height))
  (longshore * longshore_rate + piling + shoreward) * looseness
}

// The direction in which the bed rises. It's shorter where the bed is nearly flat.
fn Bed.uphill(self, cell: Cell) -> Vec2 {
  (southeast, northeast) = (@rise(cell, 1, 1), @rise(cell, 1, -1))
  slope = vec2(
    @rise(cell, 1, 0) * 2 + southeast + northeast,
    @rise(cell, 0, 1) * 2 + southeast - northeast,
  )
  slope / (slope.length() + @heights[cell] * 0.16)
}

fn Bed.rise(self, cell: Cell, dx: Int, dy: Int) -> F32 {
  @height_beside(cell, dx, dy) - @height_beside(cell, -dx, -dy)
}

// The sand that's buried under a wall has no part in the slope beside it.
fn Bed.height_beside(self, cell: Cell, dx: Int, dy: Int) -> F32 {
  other = grid.cell_at(cell % grid.columns + dx, cell / grid.columns + dy)
  @heights[if @covers[other] == :wall { cell } else { other }]
}
