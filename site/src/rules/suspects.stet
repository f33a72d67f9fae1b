// Who might have taken a beach, and what would have happened without each of them.
import shading { Vec2 }
import ./history { Event }
import ./pile { Color }
import ./towns
import ./works { Work }

// A work is known by the position of the event that built it, since another may later be built on
// the very same cells.
pub type Charge = built(Size) | tipped(Color)

// A line on the map that shows where a suspect was. A work's runs from one of its ends to the
// other, and a tipping spot's ends where it begins.
pub data Mark { from: Vec2, to: Vec2 }

pub data Suspect { name: Text, charge: Charge, marks: List<Mark>, is_removed: Bool = false }

// `tipped` has the colors of which any sand is out of the quarry, or ever was for a day.
pub fn line_up(events: [Event], tipped: [Color]) -> List<Suspect> {
  var suspects = List<Suspect>(), namesakes = Map<Text, Int>()
  for position, event in events {
    :build(work) = event else continue
    life = life_of(work, position, events)
    if not life.is_standing and not life.has_stood_a_day { continue }

    town = towns.town_at((work.from.x + work.to.x) / 2)
    name = "{town.label}'s {work.kind.name}"
    namesakes.get_or_insert(name, 0) += 1
    suspects.push(Suspect {
      name: if namesakes[name] == 1 { name } else { "{name} {namesakes[name]}" },
      charge: :built(position),
      marks: [Mark { from: work.from, to: work.to }],
      is_removed: not life.is_standing,
    })
  }

  for (color, name) in [
    (Color.pink, "Pink sand"),
    (:violet, "Violet sand"),
    (:orange, "Orange sand"),
  ] {
    if tipped.has(color) {
      suspects.push(Suspect { name, charge: :tipped(color), marks: spots_of(color, events) })
    }
  }

  suspects
}

data Life { is_standing: Bool = true, has_stood_a_day: Bool = false }

// What has become of the work that was built at that position.
fn life_of(work: Work, built: Size, events: [Event]) -> Life {
  var life = Life {}
  for event in events[built..] {
    if event is :day(_) and life.is_standing { life.has_stood_a_day = true }
    if event == :remove(work) { life.is_standing = false }
    if event.puts_back(built) { life.is_standing = true }
  }

  life
}

// A load that was taken back before a day passed has no spot.
fn spots_of(color: Color, events: [Event]) -> List<Mark> {
  var spots = List<Mark>()
  for position, event in events {
    :tip(target, lot) = event else continue
    spot = Mark { from: target.spot, to: target.spot }
    next = events[position..].first_where(later => later is :day(_) or later == :take_back(lot))
    if lot.color == color and next is not some(:take_back(_)) and not spots.has(spot) {
      spots.push(spot)
    }
  }

  spots
}

// A work's removal can stay, since it finds nothing to remove: the world never lets two works that
// are just alike stand at once. Nor does the undoing of a color's loads find anything to take.
pub fn Charge.left_out_of(self, take events: List<Event>) -> List<Event> {
  require self is not :built(position) or (position < events.size and events[position] is :build(_))
  claim match self {
    :built(position) => identical(
      result,
      (old events).without(position).filter(event => not event.puts_back(position)),
    )
    :tipped(color) => identical(result, (old events).filter(event => not event.is_load_of(color)))
  }

  // No suspect can take a day of weather with it.
  claim history.swells_in(result) == history.swells_in(old events)

  match self {
    :built(position) => {
      _ = events.remove(position)
      proof history.putting_back_has_no_swells(events, position)
      events.retain(event => not event.puts_back(position))
    }
    :tipped(color) => {
      proof history.loads_have_no_swells(events, color)
      events.retain(event => not event.is_load_of(color))
    }
  }

  events
}
