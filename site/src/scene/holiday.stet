// Seaside life, which shows what a shore is good for. Parasols go up wherever a town has beach to
// spare, and dinghies moor wherever the water is calm.
import shading { Vec2, direction, random, saturate, sin, vec2, white }
import ../engine { Snapshot }
import ../rules/grid
import ../streets
import ./paint
import ./props { Prop }

// It always has the same spot, and `presence` goes from 0 to 1 as it arrives.
data Visitor { prop: Prop, presence: F32 = 0 }
data Yacht { place: Vec2, bearing: F32 }

pub type Holiday { visitors: List<Visitor>, yachts: List<Yacht> }

pub fn Holiday.new(snapshot: Snapshot) -> Holiday {
  parasols = scatter(:parasol, 0.55, 1.7, 0.55).filter(parasol => {
    place = parasol.prop.place
    streets.from_center(place.x) < 17 and streets.setback_of(place) < -2.9
  })

  yachts = List.filled_by(5, k => Yacht {
    place: vec2(F32(k) * 38 + 18, 9 + random(k) * 10),
    bearing: F32(k) * 3,
  })

  var holiday = Holiday { visitors: parasols + scatter(:dinghy, 1, 4, 0.5), yachts }
  holiday.step(snapshot, false, 1)
  holiday
}

// Puts a visitor in some share of the squares of a grid, so that no two overlap.
fn scatter(shape: props.Shape, size: F32, spacing: F32, share: F32) -> List<Visitor> {
  var visitors = List<Visitor>(), seed = 0
  for row in 0..(grid.rows / spacing).to_int_clamped() {
    for column in 0..(grid.columns / spacing).to_int_clamped() {
      seed += 4
      if random(seed) > share { continue }
      jitter = vec2(random(seed + 1), random(seed + 2)) * 0.5
      place = (vec2(F32(column), F32(row)) + jitter) * spacing
      heading = direction(3.7 + jitter.x * 1.5)
      visitors.push(Visitor {
        prop: Prop { shape, place, heading, size, color: paint.bright_color(seed + 3) },
      })
    }
  }

  visitors
}

pub fn Holiday.step(edit self, snapshot: Snapshot, is_stormy: Bool, seconds: F32) {
  for edit visitor in @visitors {
    place = visitor.prop.place
    is_happy = if visitor.prop.shape == :dinghy {
      is_mooring(place, snapshot)
    } else {
      not is_stormy and is_beach(place, snapshot)
    }

    stays = is_happy and is_clear_of_works(place, snapshot)
    visitor.presence = saturate(visitor.presence + (if stays { seconds } else { -seconds * 2 }))
  }

  for edit yacht in @yachts { yacht.sail(snapshot, seconds) }
}

// Bathers want dry sand, within a short walk of the water.
fn is_beach(place: Vec2, snapshot: Snapshot) -> Bool {
  snapshot.is_dry(place)
    and snapshot.is_dry(place - vec2(0, 1.5))
    and not snapshot.is_dry(place - vec2(0, 8))
}

fn is_mooring(place: Vec2, snapshot: Snapshot) -> Bool {
  cell = grid.cell_under(place)
  snapshot.heights[cell] < 0.25 and snapshot.energy[cell] < 0.12
}

fn is_clear_of_works(place: Vec2, snapshot: Snapshot) -> Bool {
  snapshot.works.all(work => work.distance_to(place) > 2.4)
}

// A yacht keeps turning for as long as there's something in its way.
fn Yacht.sail(edit self, snapshot: Snapshot, seconds: F32) {
  heading = direction(@bearing)
  is_blocked = not is_sea_room(@place + heading * 2, snapshot)
  if not is_afloat(@place, snapshot) {
    // Something has been built or has grown where it is, so it's towed out to sea.
    @place += vec2(0, -2) * seconds
  } else if not is_blocked {
    @place += heading * seconds * 1.6
  }

  if is_blocked or not is_sea_room(@place + heading * 6, snapshot) { @bearing += seconds * 0.9 }
}

fn is_sea_room(place: Vec2, snapshot: Snapshot) -> Bool {
  0 < place.x < grid.columns and place.y > -4 and is_afloat(place, snapshot)
}

fn is_afloat(place: Vec2, snapshot: Snapshot) -> Bool {
  is_deep = place.y < 0 or snapshot.heights[grid.cell_under(place)] < 0.02
  is_deep and is_clear_of_works(place, snapshot)
}

pub fn Holiday.props(self) -> List<Prop> {
  present = @visitors.filter(visitor => visitor.presence > 0)
  present.map(visitor => Prop { ..visitor.prop, size: visitor.prop.size * visitor.presence })
    + @yachts.map(yacht => Prop {
      shape: :yacht,
      place: yacht.place,
      heading: direction(yacht.bearing),
      size: 1.8,
      color: white,
    })
}

// Gulls wheel along the shore. The time alone says where each one is.
pub fn gulls(time: F32) -> List<Prop> {
  List.filled_by(12, k => {
    center = vec2(96 + sin(time * 0.015 + F32(k / 3) * 1.7) * 80, 26 + random(k) * 14)
    outward = direction(time * (0.35 + random(k + 20) * 0.2) + F32(k) * 2)
    Prop {
      shape: :gull,
      place: center + outward * 8,
      heading: outward.perpendicular(),
      size: 0.95 + sin(time * 7 + F32(k)) * 0.1,
      color: white,
      lift: 2.5,
    }
  })
}
