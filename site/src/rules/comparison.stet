// The real coast, beside a ghost of it on which nobody ever builds.
import shading { Vec2 }
import ./coast { Coast }
import ./grid
import ./history { Event, Removal }
import ./lots { Lot, Target }
import ./pile { Color, Grains }
import ./suspects { Suspect }
import ./towns { Town }
import ./weather { Swell }
import ./works { Work }

// `events` has all that has happened to the real coast. `washed` has the colors that have been out
// of the quarry while a day passed. `swells` has the swell of each day so far, and only proofs keep
// it.
pub type Comparison {
  pub readonly real: Coast,
  pub readonly ghost: Coast,
  pub readonly is_touched: Bool = false,
  pub readonly events: List<Event> = [],
  pub readonly washed: List<Color> = [],
  pub readonly swells: ProofOnly<List<Swell>> = proof_only([]),
}
  // The ghost is the very coast that the swells of all the days so far would have made alone.
  claim left_alone(@swells) is some(alone) and identical(@ghost, alone)
  // Neither coast can be a day ahead of the other, or have had a different swell today.
  claim @real.days == @ghost.days and @real.waves.swell == @ghost.waves.swell
  // Both have all the sand that there was on the first day, and nothing stands on the ghost.
  claim first_coast() is some(first) and @real.sand.supply == first.sand.supply
  claim @real.sand.supply == @ghost.sand.supply
  claim every cover in @ghost.covers { cover == :open }
  // So nobody is blamed for the weather: until someone acts, the two don't differ by a grain.
  claim @is_touched or identical(@real, @ghost)
  // Nothing is missing from the record: played again, it makes the real coast, to the grain.
  claim history.made_by(@events) is some(again) and identical(again, @real)
  claim history.swells_in(@events) == @swells

// The first day's coast, after a day of each of these swells and nothing else.
pub spec fn left_alone(swells: [Swell]) -> Coast? {
  swell = swells.last() else return first_coast()
  a_day_later(try left_alone(swells[..swells.size - 1]), swell)
}

// Only claims call these two. To a proof they're none if the call wouldn't return, as when memory
// runs out.
pub fn first_coast() -> Coast? { Coast() }

pub fn a_day_later(take coast: Coast, swell: Swell) -> Coast? {
  coast.pass_day(swell)
  coast
}

// Wherever a listed wall stands, the sand is just as it was on an earlier coast.
pub spec fn Comparison.keeps_ground_under_walls(self, earlier: Coast) -> Bool {
  every work in @real.works {
    every cell in 0..grid.cell_count {
      if work.kind == :wall and work.stands_in(cell) {
        @real.sand.cells[cell] == earlier.sand.cells[cell]
      }
    }
  }
}

pub fn Comparison.new() -> Comparison {
  claim result.swells == [] and result.real.works.is_empty() and not result.is_touched

  start = Coast()
  Comparison { real: start, ghost: start }
}

pub fn Comparison.pass_day(edit self, swell: Swell) {
  claim @ghost.days == old @ghost.days + 1 and @ghost.waves.swell == swell
  claim @swells == old @swells + [swell] and identical(@events, old @events + [:day(swell)])
  claim identical(@real.works, old @real.works) and @is_touched == old @is_touched
  claim a_day_later(old @real, swell) is some(later) and identical(@real, later)
  claim @keeps_ground_under_walls(old @real)

  @washed = @colors_tipped()
  @real.pass_day(swell)
  @ghost.pass_day(swell)
  @events.push(:day(swell))
  @swells = proof_only(@swells + [swell])
}

pub fn Comparison.build(edit self, work: Work) {
  claim @swells == old @swells
  claim identical(@ghost, old @ghost) and identical(@real.sand, old @real.sand)
  claim identical(@real.works, old @real.works + [work])
    and identical(@events, old @events + [:build(work)])

  @is_touched = true
  @events.push(:build(work))
  @real.build(work)
  prove history.made_by(old @events) is some(before)
    and history.with_work(before, work) is some(after)
    and identical(after, @real)
}

// The position of the nearest work, if it's near enough to be pointed at.
pub fn Comparison.work_near(self, place: Vec2) -> Size? {
  nearest = try @real.works.min_by(work => work.distance_to(place))
  if nearest.distance_to(place) > 4 { return none }
  @real.works.find(nearest)
}

// Returns none if there's nothing near that place.
pub fn Comparison.remove_near(edit self, place: Vec2) -> Removal? {
  claim @swells == old @swells
  claim identical(@ghost, old @ghost) and identical(@real.sand, old @real.sand)
  claim match (old self).work_near(place) {
    some(position) => result is some(removal)
      and removal.position == position
      and identical(removal.work, (old @real.works)[position])
      and identical(@real.works, (old @real.works).without(position))
      and identical(@events, old @events + [:remove((old @real.works)[position])])
    none => result is none and identical(self, old self)
  }

  position = try @work_near(place)

  // The record names the work and not its position, and that leads back to the same one.
  prove @real.works.find(@real.works[position]) == position
  work = copy @real.works[position]
  removal = Removal { work, position, built: history.building_of(work, @events) }
  @remove(work)
  removal
}

pub fn Comparison.remove(edit self, work: Work) {
  claim @swells == old @swells and @is_touched
  claim identical(@ghost, old @ghost) and identical(@real.sand, old @real.sand)
  claim (old @real.works).find(work) is some(position)
    and identical(@real.works, (old @real.works).without(position))
  claim identical(@events, old @events + [:remove(work)])

  if not @real.works.has(work) { panic("only a work that stands is removed") }
  @is_touched = true
  @events.push(:remove(work))
  @real.remove(work)
}

pub fn Comparison.put_back(edit self, removal: Removal) {
  require removal.position <= @real.works.size
  claim @swells == old @swells
  claim identical(@ghost, old @ghost) and identical(@real.sand, old @real.sand)
  claim identical(
    @real.works,
    (old @real.works)[..removal.position] + [removal.work] + (old @real.works)[removal.position..],
  )
  claim identical(@events, old @events + [:put_back(removal)])

  @is_touched = true
  @events.push(:put_back(removal))
  @real.put_back(removal.work, removal.position)
  prove history.made_by(old @events) is some(before)
    and history.with_work_back(before, removal) is some(after)
    and identical(after, @real)
}

pub fn Comparison.tip_load(edit self, target: Target, lot: Lot) -> Grains {
  claim @swells == old @swells
  claim identical(@ghost, old @ghost) and identical(@real.works, old @real.works)
  claim @keeps_ground_under_walls(old @real)
  claim identical(@events, old @events + [:tip(target, lot)])

  @is_touched = true
  @events.push(:tip(target, lot))
  @real.tip_load(target, lot)
}

pub fn Comparison.take_back(edit self, lot: Lot) {
  claim @swells == old @swells and @is_touched
  claim identical(@ghost, old @ghost) and identical(@real.works, old @real.works)
  claim identical(@events, old @events + [:take_back(lot)])

  @is_touched = true
  @events.push(:take_back(lot))
  @real.take_back(lot)
}

pub fn Comparison.suspects(self) -> List<Suspect> { suspects.line_up(@events, @colors_tipped()) }

// Sand that was taken back before a day passed doesn't count.
fn Comparison.colors_tipped(self) -> List<Color> {
  (left, stock) = (@real.sand.quarry, @ghost.sand.quarry)
  Color.all.filter(color => left.count(color) < stock.count(color) or @washed.has(color))
}

// How many meters wider a town's shore is than the ghost's, on average. A loss is negative.
pub fn Comparison.gain_of(self, town: Town) -> F32 {
  @real.gain_over(@ghost.land_along(town), town)
}
