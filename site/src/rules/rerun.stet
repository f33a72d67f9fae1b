// The coast run again from the first day, without one suspect.
import ./coast { Coast }
import ./comparison { Comparison }
import ./grid { Cell }
import ./history { Event }
import ./suspects { Charge }
import ./towns { Town }

pub data Home { town: Town, doorstep: Cell, has_fallen: Bool = false }

// All that a rerun needs, which is small enough to send to another core. `ghost_land` has the land
// that the ghost now has along each town, and `homes` are as they stood on the first day.
pub data Dossier { events: List<Event>, ghost_land: List<List<F32>>, homes: List<Home> }

// The real coast is what its events make, and it has the ghost's weather and the ghost's land.
pub spec fn Dossier.is_true_to(self, coasts: Comparison) -> Bool {
  history.made_by(@events) is some(made)
    and identical(made, coasts.real)
    and history.swells_in(@events) == coasts.swells
    and identical(@ghost_land, Town.all.map(town => coasts.ghost.land_along(town)))
}

// What each town's card would show after a rerun, and the height of each cell.
pub data Finding { gains: List<F32>, homes_lost: List<Int>, heights: List<F32> }

pub type Rerun {
  pub readonly events: List<Event>,
  pub readonly done: Size = 0,
  pub readonly coast: Coast,
  pub readonly homes: List<Home>,
  pub readonly ghost_land: List<List<F32>>,
}
  claim @done <= @events.size
  // However the work is split up, it's the very coast that the events so far would have made.
  claim history.made_by(@events[..@done]) is some(made) and identical(@coast, made)

pub fn Rerun.new(take dossier: Dossier, without: Charge) -> Rerun {
  claim identical(result.events, without.left_out_of((old dossier).events)) and result.done == 0
  claim result.homes == (old dossier).homes
    and identical(result.ghost_land, (old dossier).ghost_land)

  Dossier { events, ghost_land, homes } = take dossier
  Rerun { events: without.left_out_of(events), coast: Coast(), homes, ghost_land }
}

// Plays up to this many more events, and returns the share of them all that has been played.
pub fn Rerun.advance(edit self, most: Size) -> F64 {
  claim identical(@events, old @events) and @done == min(old @done + most, @events.size)
  claim identical(@ghost_land, old @ghost_land)

  for _ in 0..min(most, @events.size - @done) { @play_next() }
  if @done == @events.size { 1.0 } else { F64(@done) / F64(@events.size) }
}

fn Rerun.play_next(edit self) {
  require @done < @events.size
  claim identical(@events, old @events) and @done == old @done + 1

  // A home is down just if it was down before, or the sea is now at its doorstep.
  claim @homes.size == (old @homes).size and every k, before in old @homes {
    @homes[k] == Home {
      ..before,
      has_fallen: before.has_fallen or not @coast.sand.cells[before.doorstep].is_dry(),
    }
  }

  history.play(edit @coast, @events[@done])
  @done += 1
  for edit home in @homes {
    if not @coast.sand.cells[home.doorstep].is_dry() { home.has_fallen = true }
  }
}

// There's none until every event has been played.
pub fn Rerun.finding(self) -> Finding? {
  claim match result {
    some(found) => history.made_by(@events) is some(made) and @has_found(found, made)
    none => @done < @events.size
  }

  if @done < @events.size { return none }
  Finding {
    gains: Town.all.map(town => @coast.gain_over(@ghost_land[Int(town)], town)),
    homes_lost: Town.all.map(town => @homes.count(home => home.town == town and home.has_fallen)),
    heights: @coast.sand.cells.map(pile => pile.height()),
  }
}

pub spec fn Rerun.has_found(self, found: Finding, coast: Coast) -> Bool {
  identical(found.heights, coast.sand.cells.map(pile => pile.height()))
    and identical(found.gains, Town.all.map(town => coast.gain_over(@ghost_land[Int(town)], town)))
    and found.homes_lost
      == Town.all.map(town => @homes.count(home => home.town == town and home.has_fallen))
}
