// One coast: its sand, what has been built on it, and the waves that it had today.
import shading
import ./digging
import ./drift
import ./geography
import ./grid { Side, cell_count }
import ./lots { Delivery, Layer, Lot, Target }
import ./pile { Color, Grains, Pile }
import ./sand { Haul, Sand, allowance }
import ./towns { Town }
import ./waves { Cover, Waves }
import ./weather { Swell }
import ./works { Walls, Work }

const sand_past_ends = 20_000 * pile.full

// One truck on the map stands for a convoy, which brings this much. It looks this far for room.
pub const load = 12 * pile.full
const load_reach = 14
const quarry_stock = 60 * load

// `works` has those that stand, and `deliveries` has each lot that has been tipped and not taken
// back.
pub type Coast {
  pub readonly sand: Sand,
  pub readonly works: List<Work> = [],
  pub readonly covers: List<Cover>,
  pub readonly waves: Waves,
  pub readonly days: Int = 0,
  pub readonly deliveries: Map<Lot, Delivery> = Map(),
}
  claim @covers.size == cell_count
  // Every listed work covers its cells, and nothing else covers any.
  claim works.are_covers_of(@covers, @works)

// Where all that a lot has tipped so far fell.
pub spec fn Coast.layers_of(self, lot: Lot) -> [Layer] {
  if @deliveries.get(lot) is some(delivery) { delivery.layers } else { [] }
}

// There's none if that lot has yet to tip, or has been taken back.
pub fn Coast.days_since_load_of(self, lot: Lot) -> Int? {
  @days - (try @deliveries.get(lot)).last_day
}

pub fn Coast.new() -> Coast {
  cells = List.filled_by(cell_count, cell => Pile { natural: geography.sand_at(cell) })
  covers = List.filled(cell_count, Cover.open)
  quarry = Pile { pink: quarry_stock, violet: quarry_stock, orange: quarry_stock }
  Coast {
    waves: Waves(Swell { slant: weather.usual_slant, energy: weather.fair_energy }, cells, covers),
    sand: Sand(cells, Pile { natural: sand_past_ends }, quarry),
    covers,
  }
}

pub fn Coast.pass_day(edit self, swell: Swell) {
  claim @waves.swell == swell and @days == old @days + 1
  claim @sand.supply == old @sand.supply and @sand.quarry == old @sand.quarry
  claim @covers == old @covers and identical(@works, old @works)
  claim identical(@deliveries, old @deliveries)

  // The day's waves come over the sand and the works as they stood that morning.
  claim identical(@waves, Waves(swell, old @sand.cells, @covers))
  claim waves.is_reduced(@waves.energy, swell.energy, @covers)

  // A cell loses or passes on no more sand than the waves that reach it allow, and what it sends
  // each way is at most what those waves stir up. Only a cell at an end trades with the shore
  // beyond, so that's no shortcut along the coast.
  claim any hauls: List<Haul> {
    sand.accounts_for(hauls, old @sand.cells, @sand.cells) and every cell in 0..cell_count {
      traded = sand.hauled(cell, :leaving, hauls) + sand.hauled(cell, :arriving, hauls)
      (grid.is_at_end(cell) or traded == 0)
        and sand.moved_by(cell, hauls) <= allowance(@waves.energy[cell])
        and every side: Side {
          sand.hauled(cell, :toward(side), hauls) <= drift.stirred(
            old @sand.cells,
            @covers,
            cell,
            side,
            @waves.energy[cell],
            @waves.heading(cell),
          )
        }
    }
  }

  // However bad the storm, no grain goes into or out of the ground under a wall.
  claim every cell in 0..cell_count {
    if @covers[cell] == :wall { @sand.cells[cell] == (old @sand).cells[cell] }
  }

  @waves = Waves(swell, @sand.cells, @covers)
  moves = drift.plan(@sand.cells, @covers, @waves)
  @sand.wash(moves, @waves.energy)
  @days += 1
}

pub fn Coast.build(edit self, work: Work) {
  claim identical(@deliveries, old @deliveries)

  @works.push(work)
  @covers = works.covers_of(@works)
}

// A rerun lacks its suspect, so the work may not be there. Then this does nothing.
pub fn Coast.remove(edit self, work: Work) {
  claim identical(@deliveries, old @deliveries)

  _ = @works.remove(@works.find(work) else return)
  @covers = works.covers_of(@works)
}

// It gets its old position in the list, which decides how crossing works are drawn, and which of
// two is nearest on a tie. A rerun's list may be too short for that, and then it goes last.
pub fn Coast.put_back(edit self, work: Work, position: Size) {
  claim identical(@deliveries, old @deliveries)

  @works.insert(min(position, @works.size), work)
  @covers = works.covers_of(@works)
}

// Tips a load of sand from the quarry, which fills the nearest cells that have room and aren't
// behind a wall. Returns how much was tipped, which is less than a load if there was no room for it
// or the quarry ran out.
pub fn Coast.tip_load(edit self, target: Target, lot: Lot) -> Grains {
  claim @sand.supply == old @sand.supply and result <= load
  claim @sand.quarry.count(lot.color) == (old @sand).quarry.count(lot.color) - result
  claim @days == old @days and @waves.swell == old @waves.swell
  claim @days_since_load_of(lot) == 0

  // None goes under a wall. No cell loses any sand, or is heaped above the top of the beach.
  claim every cell, before in old @sand.cells {
    after = @sand.cells[cell]
    (@covers[cell] != :wall or after == before)
      and before.total() <= after.total() <= max(before.total(), pile.full)
  }

  // None goes across a wall from the place that was pointed at.
  claim every cell, before in old @sand.cells {
    @sand.cells[cell] == before or every work in @works {
      work.kind != :wall or not work.lies_between(target.aim, grid.center_of(cell))
    }
  }

  // Every grain that's tipped is noted against its lot and its cell, and no other grain moves.
  claim any added: List<Layer> {
    @layers_of(lot) == old @layers_of(lot) + added
      and added.sum(layer => layer.grains) == result
      and lots.is_layered(@sand, old @sand, lot.color, added)
  }

  claim every other: Lot { other == lot or @layers_of(other) == old @layers_of(other) }

  walls = Walls(@works)
  var tipped: Grains = 0, layers = List<Layer>()
  for cell in grid.cells_around(target.spot, load_reach) {
    invariant layers.sum(layer => layer.grains) == tipped
    invariant lots.is_layered(@sand, old @sand, lot.color, layers)

    if @covers[cell] == :wall or not target.reaches(cell, walls) { continue }
    grains = @sand.fill(cell, lot.color, load - tipped)
    if grains > 0 { layers.push(Layer { cell, grains }) }
    tipped += grains
  }

  edit delivery = @deliveries.get_or_insert(lot, Delivery {})
  delivery.spots.push(target.spot)
  delivery.layers.extend(layers)
  delivery.last_day = @days
  prove @layers_of(lot) == old @layers_of(lot) + layers
  tipped
}

// Takes as much as a lot's trucks have tipped back to the quarry. digging.stet says from where.
pub fn Coast.take_back(edit self, lot: Lot) {
  spec layers = old @layers_of(lot)
  claim @sand.supply == old @sand.supply and @covers == old @covers
  claim @days == old @days and identical(@waves, old @waves)
  claim every other: Lot {
    @layers_of(other) == if other == lot { [] } else { old @layers_of(other) }
  }

  // The quarry gets back just what that lot took, if there's that much of its color anywhere else.
  claim @sand.quarry.count(lot.color) == min(
    (old @sand).quarry.count(lot.color) + layers.sum(layer => layer.grains),
    @sand.supply.count(lot.color),
  )

  // No sand of another color is touched, and no cell gains any.
  claim every cell, before in old @sand.cells {
    every dye: Color {
      after = @sand.cells[cell].count(dye)
      after == before.count(dye) or (dye == lot.color and after < before.count(dye))
    }
  }

  // If each cell still has what the lot put there, then it's just that which goes.
  claim if lots.are_in_place(layers, lot.color, old @sand) {
    lots.is_layered(old @sand, @sand, lot.color, layers)
  }

  delivery = @deliveries.swap_remove(lot) else return
  digging.dig_up(edit @sand, lot.color, delivery, @covers, Walls(@works))
}

// Only the prover needs this. However many loads a new lot tips, and wherever, taking it back
// before anything else happens leaves every grain where it was.
pub fn tip_and_take_back(edit coast: Coast, lot: Lot, targets: [Target]) {
  require not coast.deliveries.has(lot)
  claim coast.sand.cells == old coast.sand.cells
    and coast.sand.past_ends == old coast.sand.past_ends
  claim coast.sand.quarry == old coast.sand.quarry and coast.covers == old coast.covers

  for target in targets {
    invariant lots.is_layered(coast.sand, old coast.sand, lot.color, coast.layers_of(lot))

    _ = coast.tip_load(target, lot)
  }

  coast.take_back(lot)
}

// How many cells' depth of land a column has. It counts a share of each cell at the water's edge,
// so that it changes smoothly.
pub fn Coast.land_in(self, column: Int) -> F32 {
  var land: F32 = 0
  for row in 0..grid.rows {
    above_sea = @sand.cells[grid.cell_at(column, row)].total() - pile.sea_level
    land += shading.saturate(0.5 + F32(above_sea) * 4 / pile.full)
  }

  land
}

pub fn Coast.land_along(self, town: Town) -> List<F32> {
  List.filled_by(town.east - town.west, k => @land_in(town.west + k))
}

// How many meters wider a town's shore is than on a coast with that land along it, on average.
pub fn Coast.gain_over(self, other_land: [F32], town: Town) -> F32 {
  var cells: F32 = 0
  for k, land in other_land { cells += @land_in(town.west + k) - land }
  cells * grid.cell_meters / F32(town.east - town.west)
}
