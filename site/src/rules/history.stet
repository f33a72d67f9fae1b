// All that has happened to a coast, as a list of events from which it can be made again.
import shading { Vec2 }
import ./coast { Coast }
import ./pile { Color }
import ./weather { Swell }
import ./works { Work }

// These have the places where things really happened, and not the gestures that led to them, so
// they don't depend on how the shore lies.
pub type Event = day(Swell) | build(Work) | remove(Work) | tip(place: Vec2, color: Color)

pub fn Event.is_load_of(self, color: Color) -> Bool { self is :tip(_, load) and load == color }

pub spec fn swells_in(events: [Event]) -> [Swell] {
  events.flat_map(event => if event is :day(swell) { [swell] } else { [] })
}

// The coast that some events have made, and the works that they've left standing on it.
pub data Replay { coast: Coast, works: List<Work> = [] }

pub fn Replay.new() -> Replay { Replay { coast: Coast() } }

// Removing a work that isn't there does nothing.
pub fn Replay.play(edit self, event: Event) {
  match event {
    :day(swell) => @coast.pass_day(swell)
    :build(work) => {
      @works.push(work)
      @coast.set_covers(works.covers_of(@works))
    }
    :remove(work) => if @works.find(work) is some(position) {
      _ = @works.remove(position)
      @coast.set_covers(works.covers_of(@works))
    }
    :tip(place, color) => _ = @coast.tip_load(place, color)
  }
}

// The first day's coast, after each of these events and nothing else.
pub spec fn made_by(events: [Event]) -> Replay? {
  event = events.last() else return before_any()
  played(try made_by(events[..events.size - 1]), event)
}

// Only claims call these two. To a proof they're none if the call wouldn't return.
pub fn before_any() -> Replay? { Replay() }

pub fn played(take replay: Replay, event: Event) -> Replay? {
  replay.play(event)
  replay
}
