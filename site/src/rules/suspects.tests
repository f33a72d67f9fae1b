import shading { vec2 }
import ./comparison { Comparison }
import ./lots { Lot, target_at }
import ./weather { Swell }

const day = Event.day(Swell { slant: 32, energy: 500 })

fn wall(x: F32) -> Work { Work { kind: :wall, from: vec2(x, 48), to: vec2(x, 24) } }

fn barrier(west: F32, east: F32) -> Work {
  Work { kind: :barrier, from: vec2(west, 28), to: vec2(east, 28) }
}

// Its name, and whether it's been removed.
pub fn label_of(suspect: Suspect) -> Text {
  suspect.name + if suspect.is_removed { ", removed" } else { "" }
}

fn names_in(events: [Event]) -> List<Text> { line_up(events, []).map(label_of) }

expect names_in([]) == [] and names_in([day]) == []

test "works are listed in the order built, and numbered by town and kind" {
  built = [wall(100), wall(10), barrier(5, 20), wall(30), wall(150), barrier(20, 40), wall(20)]
  expect names_in(built.map(work => Event.build(work))) == [
    "Netherby's wall", "Upton's wall", "Upton's barrier", "Upton's wall 2", "Last Haven's wall",
    "Upton's barrier 2", "Upton's wall 3",
  ]
}

test "a work belongs to the town that has its middle, or to the western one on a boundary" {
  (work, name) = each(
    (wall(0), "Upton's wall"),
    (wall(42), "Upton's wall"),
    (wall(42.1), "Middlewick's wall"),
    (wall(126), "Netherby's wall"),
    (wall(192), "Last Haven's wall"),
    (barrier(90, 78), "Middlewick's barrier"),
    (barrier(80, 90), "Netherby's barrier"),
  )
  expect names_in([:build(work)]) == [name]
}

test "a removed work is a suspect, unless no day passed while it stood" {
  (build, remove) = (Event.build(wall(10)), Event.remove(wall(10)))
  expect names_in([build, day, remove]) == ["Upton's wall, removed"]
  expect names_in([day, build, :tip(target_at(vec2(9, 35)), Lot { color: :pink }), remove, day])
    == []

  // One that's no suspect doesn't use up a number.
  expect names_in([build, remove, build, day, remove, build])
    == ["Upton's wall, removed", "Upton's wall 2"]
}

fn put_back(work: Work, built: Size) -> Event {
  :put_back(history.Removal { work, position: 0, built })
}

test "a work that's put back is the suspect that it was, if it stands or ever stood for a day" {
  (build, remove, back) = (Event.build(wall(10)), Event.remove(wall(10)), put_back(wall(10), 0))
  expect names_in([build, day, remove, back]) == ["Upton's wall"]
  expect names_in([build, remove, day, back]) == ["Upton's wall"]
  expect names_in([build, remove, day, back, remove]) == []
  expect names_in([build, remove, back, day, remove]) == ["Upton's wall, removed"]
  expect names_in([build, day, remove, build, remove, back]) == ["Upton's wall"]
}

test "a work that's left out is never put back, but its twin is" {
  (build, remove) = (Event.build(wall(10)), Event.remove(wall(10)))
  (first_back, second_back) = (put_back(wall(10), 0), put_back(wall(10), 3))
  events: List<Event> = [build, day, remove, build, remove, second_back, day, remove, first_back]
  expect line_up(events, []).map(suspect => suspect.charge.left_out_of(events)) == [
    [day, remove, build, remove, second_back, day, remove],
    [build, day, remove, remove, day, remove, first_back],
  ]
}

test "each color that was tipped is one suspect, after the works and in a fixed order" {
  var coasts = Comparison()
  for (x, color) in [(90, Color.orange), (60, :pink), (70, :pink), (60, :pink)] {
    _ = coasts.tip_load(target_at(vec2(F32(x), 35)), Lot { color })
  }

  expect coasts.tip_load(target_at(vec2(60, 75)), Lot { color: :violet }) == 0
  coasts.build(wall(10))
  found = coasts.suspects()
  expect found.map(suspect => suspect.name) == ["Upton's wall", "Pink sand", "Orange sand"]
  expect found[0].marks == [Mark { from: vec2(10, 48), to: vec2(10, 24) }]
  expect found[1].marks == [vec2(60, 35), vec2(70, 35)].map(spot => Mark { from: spot, to: spot })
}

test "sand that's taken back is a suspect, with a spot, only if a day passed while it lay there" {
  (kept, slip) = (Lot { color: :pink, number: 1 }, Lot { color: :pink, number: 2 })
  var coasts = Comparison()
  _ = coasts.tip_load(target_at(vec2(90, 35)), slip)
  coasts.take_back(slip)
  coasts.pass_day(Swell { slant: 32, energy: 500 })
  expect coasts.suspects().is_empty()

  _ = coasts.tip_load(target_at(vec2(60, 35)), kept)
  coasts.pass_day(Swell { slant: 32, energy: 500 })
  _ = coasts.tip_load(target_at(vec2(70, 35)), slip)
  for lot in [slip, kept] { coasts.take_back(lot) }
  expect coasts.real.sand.quarry == coasts.ghost.sand.quarry
  expect coasts.suspects().map(suspect => (suspect.name, suspect.marks.map(spot => spot.from)))
    == [("Pink sand", [vec2(60, 35)])]
}

test "leaving a suspect out keeps all the other events, in their order" {
  (pink, violet) = (
    Event.tip(target_at(vec2(60, 35)), Lot { color: :pink }),
    Event.tip(target_at(vec2(60, 35)), Lot { color: :violet }),
  )
  (build, remove) = (Event.build(wall(10)), Event.remove(wall(10)))
  events: List<Event> = [pink, build, violet, day, remove, pink, build]
  expect line_up(events, [:pink]).map(suspect => suspect.charge.left_out_of(events)) == [
    [pink, violet, day, remove, pink, build],
    [pink, build, violet, day, remove, pink],
    [build, violet, day, remove, build],
  ]
}
