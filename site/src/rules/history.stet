// All that has happened to a coast, as a list of events from which it can be made again.
import ./coast { Coast }
import ./comparison
import ./lots { Lot, Target }
import ./pile { Color }
import ./weather { Swell }
import ./works { Work }

// These have the places where things really happened, and not the gestures that led to them, so
// they don't depend on how the shore lies. A load's `aim` only says which side of a wall it's for.
pub type Event =
  | day(Swell)
  | build(Work)
  | remove(Work)
  | put_back(Removal)
  | tip(Target, Lot)
  | take_back(Lot)

// A work that was removed. `position` is where it was in the list of works, and `built` is where
// the record has its building.
pub data Removal { work: Work, position: Size, built: Size }

// A rerun lacks its suspect, so its list may be shorter than the real one was.
pub fn Removal.put_back_among(self, edit standing: List<Work>) {
  standing.insert(min(@position, standing.size), @work)
}

pub fn Event.puts_back(self, built: Size) -> Bool {
  self is :put_back(removal) and removal.built == built
}

// Where the record has the building of a work that now stands. One that was put back may be older
// than another that has since come and gone on the very same cells.
pub fn building_of(work: Work, events: [Event]) -> Size {
  for position, event in reverse events {
    if event == :build(work) { return position }
    if event is :put_back(removal) and removal.work == work { return removal.built }
  }

  panic("a work that stands was built")
}

pub fn Event.is_load_of(self, color: Color) -> Bool { self is :tip(_, lot) and lot.color == color }

pub spec fn swells_in(events: [Event]) -> [Swell] {
  events.flat_map(event => if event is :day(swell) { [swell] } else { [] })
}

pub proof fn loads_have_no_swells(events: [Event], color: Color) {
  claim swells_in(events.filter(event => not event.is_load_of(color))) == swells_in(events)

  if events.size > 0 { loads_have_no_swells(events[..events.size - 1], color) }
}

pub proof fn putting_back_has_no_swells(events: [Event], built: Size) {
  claim swells_in(events.filter(event => not event.puts_back(built))) == swells_in(events)

  if events.size > 0 { putting_back_has_no_swells(events[..events.size - 1], built) }
}

// The coast that some events have made, and the works that they've left standing on it.
pub data Replay { coast: Coast, works: List<Work> = [] }

pub fn Replay.new() -> Replay { Replay { coast: Coast() } }

// Removing a work that isn't there does nothing, and nor does taking back a lot that never came.
pub fn Replay.play(edit self, event: Event) {
  claim (old self).after(event) is some(later) and identical(self, later)

  match event {
    :day(swell) => @coast.pass_day(swell)
    :build(work) => @build(work)
    :remove(work) => @remove(work)
    :put_back(removal) => @put_back(removal)
    :tip(target, lot) => _ = @coast.tip_load(target, lot)
    :take_back(lot) => @coast.take_back(lot)
  }
}

fn Replay.build(edit self, work: Work) {
  @works.push(work)
  @coast.set_works(@works)
}

fn Replay.remove(edit self, work: Work) {
  _ = @works.remove(@works.find(work) else return)
  @coast.set_works(@works)
}

fn Replay.put_back(edit self, removal: Removal) {
  removal.put_back_among(edit @works)
  @coast.set_works(@works)
}

// The first day's coast, after each of these events and nothing else.
pub spec fn made_by(events: [Event]) -> Replay? {
  event = events.last() else return Replay { coast: try comparison.first_coast() }
  (try made_by(events[..events.size - 1])).after(event)
}

pub spec fn Replay.after(self, event: Event) -> Replay? {
  match event {
    :day(swell) => Replay { coast: try comparison.a_day_later(@coast, swell), works: @works }
    :build(work) => with_work(self, work)
    :remove(work) => without_work(self, work)
    :put_back(removal) => with_work_back(self, removal)
    :tip(target, lot) => Replay { coast: try with_load(@coast, target, lot), works: @works }
    :take_back(lot) => Replay { coast: try without_lot(@coast, lot), works: @works }
  }
}

// Only claims call these. To a proof they're none if the call wouldn't return.
pub fn with_work(take replay: Replay, work: Work) -> Replay? {
  replay.build(work)
  replay
}

pub fn without_work(take replay: Replay, work: Work) -> Replay? {
  replay.remove(work)
  replay
}

pub fn with_work_back(take replay: Replay, removal: Removal) -> Replay? {
  replay.put_back(removal)
  replay
}

pub fn with_load(take coast: Coast, target: Target, lot: Lot) -> Coast? {
  _ = coast.tip_load(target, lot)
  coast
}

pub fn without_lot(take coast: Coast, lot: Lot) -> Coast? {
  coast.take_back(lot)
  coast
}
