// The page's way in to the rules. They run as Wasm, which is several times faster than JavaScript
// for this work. Both coasts stay there, and the page gets a snapshot of what it shows.
import shading { Vec2, vec2 }
import ./rules/coast
import ./rules/comparison { Comparison }
import ./rules/grid
import ./rules/history { Removal }
import ./rules/lots { Lot, Target }
import ./rules/margins
import ./rules/pile { Color, Pile }
import ./rules/rerun { Dossier, Finding, Home, Rerun }
import ./rules/sand { Tally, storm_energy }
import ./rules/suspects { Charge, Suspect }
import ./rules/towns { Town }
import ./rules/waves { Waves }
import ./rules/weather { Swell }
import ./rules/works { Work }

pub const waterline: F32 = F32(pile.sea_level) / pile.full

pub unique type Engine { coasts: Comparison }

// Only claims can look at the coasts from outside.
pub spec fn Engine.comparison(self) -> Comparison { @coasts }

// The first six lists have a number from 0 to about 1 for every cell, and `margin_energy` has the
// waves past the map's ends, where `margins.index_of` says. `gains` has each town's, in meters.
pub data Snapshot {
  heights: List<F32>,
  ghost_heights: List<F32>,
  energy: List<F32>,
  pink: List<F32>,
  violet: List<F32>,
  orange: List<F32>,
  margin_energy: List<F32>,
  works: List<Work>,
  gains: List<F32>,
  tally: Tally,
  quarry: Pile,
}

pub fn Snapshot.is_dry(self, place: Vec2) -> Bool { @heights[grid.cell_under(place)] >= waterline }

pub fn Snapshot.is_dry_on_ghost(self, place: Vec2) -> Bool {
  @ghost_heights[grid.cell_under(place)] >= waterline
}

// The seaward edge of the land that a place is on. From the water, it's the first dry ground that a
// boat would meet going straight in.
pub fn Snapshot.shore_at(self, place: Vec2) -> Vec2 {
  var row = grid.cell_under(place) / grid.columns
  while row < grid.rows and not @is_dry(vec2(place.x, F32(row))) { row += 1 }
  while row > 0 and @is_dry(vec2(place.x, F32(row - 1))) { row -= 1 }
  vec2(place.x, F32(row))
}

export fn start() -> Engine { Engine { coasts: Comparison() } }

export fn Engine.pass_day(edit self, swell: Swell) { @coasts.pass_day(swell) }

export fn Engine.build(edit self, work: Work) { @coasts.build(work) }

export fn Engine.work_near(self, place: Vec2) -> Work? {
  @coasts.real.works[try @coasts.work_near(place)]
}

export fn Engine.remove_near(edit self, place: Vec2) -> Removal? { @coasts.remove_near(place) }

export fn Engine.remove(edit self, work: Work) { @coasts.remove(work) }

export fn Engine.put_back(edit self, removal: Removal) { @coasts.put_back(removal) }

// Whether all of a load was tipped, and if not, why not.
pub type Tipping = whole_load | no_room | quarry_ran_out

export fn Engine.tip_load(edit self, target: Target, lot: Lot) -> Tipping {
  if @coasts.tip_load(target, lot) == coast.load { return :whole_load }
  if @coasts.real.sand.quarry.count(lot.color) == 0 { :quarry_ran_out } else { :no_room }
}

export fn Engine.days_since_load_of(self, lot: Lot) -> Int? { @coasts.real.days_since_load_of(lot) }

export fn Engine.take_back(edit self, lot: Lot) { @coasts.take_back(lot) }

// It has the waves that the real coast last had. Given a swell, it has those that this would make
// there now instead, which are only for show.
export fn Engine.snapshot(self, swell: Swell? = none) -> Snapshot {
  spec shown = match swell {
    some(given) => Waves(given, @coasts.real.sand.cells, @coasts.real.covers)
    none => @coasts.real.waves
  }

  claim identical(result.heights, @coasts.real.sand.cells.map(pile => pile.height()))
  claim identical(result.ghost_heights, @coasts.ghost.sand.cells.map(pile => pile.height()))
  claim identical(result.energy, shown.energy.map(energy => F32(energy) / storm_energy))
  claim identical(result.works, @coasts.real.works)
  claim identical(result.gains, Town.all.map(town => @coasts.gain_of(town)))
  claim result.tally == @coasts.real.sand.tally() and result.quarry == @coasts.real.sand.quarry

  match swell {
    some(given) => @snapshot_with(Waves(given, @coasts.real.sand.cells, @coasts.real.covers))
    none => @snapshot_with(@coasts.real.waves)
  }
}

fn Engine.snapshot_with(self, waves: Waves) -> Snapshot {
  cells = @coasts.real.sand.cells
  Snapshot {
    heights: cells.map(pile => pile.height()),
    ghost_heights: @coasts.ghost.sand.cells.map(pile => pile.height()),
    energy: waves.energy.map(energy => F32(energy) / storm_energy),
    pink: shares_of(:pink, cells),
    violet: shares_of(:violet, cells),
    orange: shares_of(:orange, cells),
    margin_energy: margins.energy_of(waves, cells).map(energy => F32(energy) / storm_energy),
    works: @coasts.real.works,
    gains: Town.all.map(town => @coasts.gain_of(town)),
    tally: @coasts.real.sand.tally(),
    quarry: @coasts.real.sand.quarry,
  }
}

// A few grains on a bare seabed don't color it, so a pile counts as having some least size.
fn shares_of(color: Color, cells: [Pile]) -> List<F32> {
  cells.map(here => F32(here.count(color)) / F32(max(here.total(), pile.full / 20)))
}

// ## Reruns

export fn Engine.suspects(self) -> List<Suspect> { @coasts.suspects() }

export fn Engine.dossier(self, homes: List<Home>) -> Dossier {
  Dossier {
    events: @coasts.events,
    ghost_land: Town.all.map(town => @coasts.ghost.land_along(town)),
    homes,
  }
}

// A rerun stays in the Wasm of the worker that it's on.
pub unique type Hearing { rerun: Rerun }

export fn hear(dossier: Dossier, without: Charge) -> Hearing {
  Hearing { rerun: Rerun(dossier, without) }
}

export fn Hearing.advance(edit self, events: Size) -> F64 { @rerun.advance(events) }

export fn Hearing.finding(self) -> Finding? { @rerun.finding() }
