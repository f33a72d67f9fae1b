import ../rules/works { Work }

fn Holiday.places_of(self, shape: props.Shape) -> List<Vec2> {
  @props().filter(prop => prop.shape == shape).map(prop => prop.place)
}

test "parasols come down in a storm, and dinghies moor only behind the spit" {
  snapshot = engine.start().snapshot()
  var holiday = Holiday(snapshot)
  expect holiday.places_of(:parasol).size > 40
  holiday.step(snapshot, true, 1)
  expect holiday.places_of(:parasol).is_empty()

  dinghies = holiday.places_of(:dinghy)
  expect dinghies.size > 0 and dinghies.all(place => 130 < place.x < 145 and place.y > 45)
}

test "yachts keep off the beach and the walls" {
  var built = engine.start()
  built.build(Work { kind: :wall, from: vec2(42, 48), to: vec2(42, 3) })
  snapshot = built.snapshot()
  for start in Holiday(snapshot).yachts {
    var yacht = copy start
    for _ in 0..3000 {
      yacht.sail(snapshot, 0.1)
      expect not snapshot.is_dry(yacht.place) and snapshot.works[0].distance_to(yacht.place) > 2
    }

    expect (yacht.place - start.place).length() > 1
  }
}
