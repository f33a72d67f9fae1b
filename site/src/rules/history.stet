// All that has happened to a coast, as a list of events from which it can be made again.
import ./coast { Coast }
import ./comparison
import ./lots { Lot, Target }
import ./pile { Color }
import ./weather { Swell }
import ./works { Work }

// These have the places where things really happened, and not the gestures that led to them, so
// they don't depend on how the shore lies. A load's `aim` only says which side of a wall it's for.
pub type Event =
  | day(Swell)
  | build(Work)
  | remove(Work)
  | put_back(Removal)
  | tip(Target, Lot)
  | take_back(Lot)

// A work that was removed. `position` is where it was in the list of works, and `built` is where
// the record has its building.
pub data Removal { work: Work, position: Size, built: Size }

pub fn Event.puts_back(self, built: Size) -> Bool {
  self is :put_back(removal) and removal.built == built
}

// Where the record has the building of a work that now stands. One that was put back may be older
// than another that has since come and gone on the very same cells.
pub fn building_of(work: Work, events: [Event]) -> Size {
  for position, event in reverse events {
    if event == :build(work) { return position }
    if event is :put_back(removal) and removal.work == work { return removal.built }
  }

  panic("a work that stands was built")
}

pub fn Event.is_load_of(self, color: Color) -> Bool { self is :tip(_, lot) and lot.color == color }

pub spec fn swells_in(events: [Event]) -> [Swell] {
  events.flat_map(event => if event is :day(swell) { [swell] } else { [] })
}

pub proof fn loads_have_no_swells(events: [Event], color: Color) {
  claim swells_in(events.filter(event => not event.is_load_of(color))) == swells_in(events)

  if events.size > 0 { loads_have_no_swells(events[..events.size - 1], color) }
}

pub proof fn putting_back_has_no_swells(events: [Event], built: Size) {
  claim swells_in(events.filter(event => not event.puts_back(built))) == swells_in(events)

  if events.size > 0 { putting_back_has_no_swells(events[..events.size - 1], built) }
}

// Removing a work that isn't there does nothing, and nor does taking back a lot that never came.
pub fn play(edit coast: Coast, event: Event) {
  claim after(old coast, event) is some(later) and identical(coast, later)

  match event {
    :day(swell) => coast.pass_day(swell)
    :build(work) => coast.build(work)
    :remove(work) => coast.remove(work)
    :put_back(removal) => coast.put_back(removal.work, removal.position)
    :tip(target, lot) => _ = coast.tip_load(target, lot)
    :take_back(lot) => coast.take_back(lot)
  }
}

// The first day's coast, after each of these events and nothing else.
pub spec fn made_by(events: [Event]) -> Coast? {
  event = events.last() else return comparison.first_coast()
  after(try made_by(events[..events.size - 1]), event)
}

pub spec fn after(coast: Coast, event: Event) -> Coast? {
  match event {
    :day(swell) => comparison.a_day_later(coast, swell)
    :build(work) => with_work(coast, work)
    :remove(work) => without_work(coast, work)
    :put_back(removal) => with_work_back(coast, removal)
    :tip(target, lot) => with_load(coast, target, lot)
    :take_back(lot) => without_lot(coast, lot)
  }
}

// Only claims call these. To a proof they're none if the call wouldn't return.
pub fn with_work(take coast: Coast, work: Work) -> Coast? {
  coast.build(work)
  coast
}

pub fn without_work(take coast: Coast, work: Work) -> Coast? {
  coast.remove(work)
  coast
}

pub fn with_work_back(take coast: Coast, removal: Removal) -> Coast? {
  coast.put_back(removal.work, removal.position)
  coast
}

pub fn with_load(take coast: Coast, target: Target, lot: Lot) -> Coast? {
  _ = coast.tip_load(target, lot)
  coast
}

pub fn without_lot(take coast: Coast, lot: Lot) -> Coast? {
  coast.take_back(lot)
  coast
}
