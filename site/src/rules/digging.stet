// Where undo digs for a lot's sand. Grains of one color can't be told apart, so it takes as much as
// the lot's trucks tipped: first from the cells that they filled, then from the rest in the turns
// that `turn_of` gives, and within a turn from wherever is nearest to one of their spots.
import shading { Vec2, vec2 }
import ./grid { Cell, cell_count }
import ./lots { Delivery, Layer, are_in_place, grains_in, is_layered }
import ./pile { Color, Grains }
import ./sand { Sand, Source }
import ./waves { Cover }
import ./works { Walls }

// The ground under walls comes last, since what lies there was usually buried before the lot came.
table turn_of(is_under_wall: Bool, is_across_wall: Bool) -> Int {
  false | false => 1  // This is the trucks' side.
  false | true  => 2
  true  | false => 3
  true  | true  => 4
}

// The lowest is dug first. The turn decides, and the distance only breaks a tie.
data Rank { turn: Int, distance: F32 }

Rank is Ordered

pub fn dig_up(edit sand: Sand, color: Color, delivery: Delivery, covers: [Cover], walls: Walls) {
  moved = delivery.grains() - lift(edit sand, color, delivery.layers)
  if moved == 0 { return }
  sources =
    sources_of(color, sand).sorted_by(source => rank_of(source, delivery.spots, covers, walls))
  gather(edit sand, color, moved, sources)
}

// It's the lowest that any of the spots gives it. Either end of the map leads to the shore beyond.
fn rank_of(source: Source, spots: [Vec2], covers: [Cover], walls: Walls) -> Rank {
  ranks = spots.map(spot => match source {
    :cell(cell) => rank_from(spot, grid.center_of(cell), covers[cell] == :wall, walls)
    :past_ends => min(
      rank_from(spot, vec2(0, spot.y), false, walls),
      rank_from(spot, vec2(F32(grid.columns), spot.y), false, walls),
    )
  })

  ranks.min() else panic("a delivery begins with a load")
}

fn rank_from(spot: Vec2, place: Vec2, is_under_wall: Bool, walls: Walls) -> Rank {
  is_across_wall = walls.lie_between(spot, place)
  Rank { turn: turn_of(is_under_wall, is_across_wall), distance: (place - spot).length() }
}

// Everywhere outside the quarry that has sand of a color.
fn sources_of(color: Color, sand: Sand) -> List<Source> {
  claim every source: Source { sand.count_at(source, color) == 0 or result.has(source) }

  everywhere = List.filled_by(cell_count, cell => Source.cell(cell)) + [:past_ends]
  prove every cell: Cell { everywhere[cell] == :cell(cell) }
  prove every source: Source { everywhere.has(source) }
  everywhere.filter(source => sand.count_at(source, color) > 0)
}

// Takes to the quarry as much of each layer as its cell still has, and returns how much that was.
fn lift(edit sand: Sand, color: Color, layers: [Layer]) -> Grains {
  claim sand.supply == old sand.supply and result <= layers.sum(layer => layer.grains)
  claim sand.quarry.count(color) == (old sand).quarry.count(color) + result
  claim if are_in_place(layers, color, old sand) {
    is_layered(old sand, sand, color, layers) and result == layers.sum(layer => layer.grains)
  }

  var lifted: Grains = 0
  for done, layer in layers {
    invariant if are_in_place(layers, color, old sand) {
      is_layered(old sand, sand, color, layers[..done])
        and lifted == layers[..done].sum(earlier => earlier.grains)
    }

    prove grains_in(layer.cell, layers[..done + 1]) <= grains_in(layer.cell, layers)
    lifted += sand.dig(:cell(layer.cell), color, layer.grains)
  }

  lifted
}

// Takes this much to the quarry, emptying each source of that color before it goes to the next.
fn gather(edit sand: Sand, color: Color, grains: Grains, sources: [Source]) {
  proved require every source: Source { sand.count_at(source, color) == 0 or sources.has(source) }
  claim sand.supply == old sand.supply
  claim sand.quarry.count(color)
    == min((old sand).quarry.count(color) + grains, sand.supply.count(color))

  var owed = grains
  for done, source in sources {
    invariant sand.quarry.count(color) + owed == (old sand).quarry.count(color) + grains
    invariant every other: Source {
      owed == 0 or sand.count_at(other, color) == 0 or sources[done..].has(other)
    }

    owed -= sand.dig(source, color, owed)
  }

  prove owed == 0 or sand.count_at(:past_ends, color) == 0
  prove owed == 0 or every cell in 0..cell_count { sand.count_at(:cell(cell), color) == 0 }
  prove owed == 0 or sand.cells.sum(pile => pile.count(color)) == 0
}
