// Trucks, which bring colored sand from the coast road to the water's edge.
import shading { Vec2 }
import ./engine { Snapshot, Tipping, waterline }
import ./rules/coast
import ./rules/grid { Cell, Side }
import ./rules/lots { Lot, Target }
import ./rules/pile { Color }
import ./rules/works { Walls }
import ./streets

const cells_a_second = 13

// A truck stands at the end of its route for as long as it would take to drive this far.
const tipping_cells = 5

// A slanting work is up to this many cells across.
const widest_work = 3

// ## The fleet

// All the trucks that are out. A load stays in the quarry's books until it's tipped, so a truck
// holds no sand of its own.
pub type Fleet { pub readonly trucks: List<Truck> = [], lots_sent: Int = 0 }

pub fn Fleet.new() -> Fleet { Fleet {} }

// Sends a truck to each place, while the quarry has sand for it. There's no lot if none went.
pub fn Fleet.send_lot(
  edit self,
  color: Color,
  places: [Vec2],
  snapshot: Snapshot,
  edit notices: List<Text>,
) -> Lot? {
  lot = Lot { color, number: @lots_sent }
  for place in places {
    promised = @trucks.count(truck => truck.lot.color == color and truck.is_due()) * coast.load
    if snapshot.quarry.count(color) <= promised {
      notices.push(out_of(color))
      break
    }

    match send(lot, place, snapshot) {
      some(truck) => @trucks.push(truck)
      none => notices.push("No truck goes there, since a wall cuts it off from the shore.")
    }
  }

  if not @is_bringing(lot) { return none }
  @lots_sent += 1
  lot
}

pub fn Fleet.is_bringing(self, lot: Lot) -> Bool {
  @trucks.any(truck => truck.lot == lot and truck.is_due())
}

pub data Arrival { target: Target, lot: Lot }

// Returns the loads that have just arrived, and are now to be tipped.
pub fn Fleet.drive(edit self, seconds: F32) -> List<Arrival> {
  claim if old @trucks.is_empty() { result.is_empty() }

  var arrivals = List<Arrival>()
  for edit truck in @trucks {
    if truck.drive(seconds) {
      arrivals.push(Arrival { target: truck.target, lot: truck.lot })
    }
  }

  @trucks.retain(truck => not truck.has_left())
  arrivals
}

pub fn Fleet.turn_back(edit self, lot: Lot) {
  for edit truck in @trucks {
    if truck.lot == lot { truck.turn_back() }
  }
}

// What the viewer is told when a truck has tipped.
pub fn notice_of(tipping: Tipping, color: Color) -> Text? {
  match tipping {
    :whole_load => none
    :no_room => "A truck had no room to tip all its sand, so the rest goes back to the quarry."
    :quarry_ran_out => out_of(color)
  }
}

fn out_of(color: Color) -> Text { "The quarry has no more {color.name} sand." }

// ## Finding a route

// A bit of shore where a truck can stand, the water beside it, and where its load would fall.
data Stop { cell: Cell, water: Cell, spot: Vec2 }

fn Stop.serves(self, aim: Vec2, walls: Walls) -> Bool {
  not [@spot, grid.center_of(@water)].any(place => walls.lie_between(aim, place))
}

// The truck goes to the nearest bit of shore that it can reach, and that has no wall between it and
// the aim, if there is any.
fn send(lot: Lot, aim: Vec2, snapshot: Snapshot) -> Truck? {
  (came_from, walls) = (tracks_from_road(snapshot), Walls(snapshot.works))
  stop = try stops_among(came_from.keys(), snapshot, walls)
    .sorted_by(shore => (grid.center_of(shore.cell) - aim).length())
    .first_where(shore => shore.serves(aim, walls))
  var cell = stop.cell
  var route: List<Vec2> = [grid.center_of(cell)]
  while came_from[cell] != cell {
    cell = came_from[cell]
    route.push(grid.center_of(cell))
  }

  route.append(approach(grid.center_of(cell), snapshot))
  Truck { lot, target: Target { spot: stop.spot, aim }, route: route.reversed() }
}

// A truck that stands on a wall tips over the edge, so that its load is all on the water's side.
fn stops_among(cells: [Cell], snapshot: Snapshot, walls: Walls) -> List<Stop> {
  var stops = List<Stop>()
  for cell in cells {
    for side in Side.all {
      water = grid.neighbor(cell, side)
      if not shows_water(water, snapshot) { continue }
      spot = grid.center_of(if walls.stand_in(cell) { water } else { cell })
      stops.push(Stop { cell, water, spot })
    }
  }

  stops
}

// The water under a work's rocks can't be seen, and may be far inland.
fn shows_water(cell: Cell, snapshot: Snapshot) -> Bool {
  snapshot.heights[cell] < waterline and not snapshot.works.any(work => work.stands_in(cell))
}

// For each cell that a truck can reach, the one before it on the shortest way from the road. A cell
// that's on the road or behind it leads to itself.
fn tracks_from_road(snapshot: Snapshot) -> Map<Cell, Cell> {
  var came_from = Map<Cell, Cell>(), frontier = Deque<Cell>()
  for cell in 0..grid.cell_count {
    if snapshot.heights[cell] >= waterline and streets.setback_of(grid.center_of(cell)) > -0.5 {
      came_from[cell] = cell
      frontier.push_back(cell)
    }
  }

  while frontier.pop_front() is some(cell) {
    for side in Side.all {
      var next = cell
      for _ in 0..stride(cell, side, snapshot) {
        last = next
        next = grid.neighbor(last, side)
        if came_from.has(next) { continue }
        came_from[next] = last
        if snapshot.heights[next] >= waterline { frontier.push_back(next) }
      }
    }
  }

  came_from
}

// How many cells a truck goes from dry ground, to the next that's dry or to the water's edge. It
// can drive straight across rocks that stand in the sea, but not out along them.
fn stride(from: Cell, side: Side, snapshot: Snapshot) -> Int {
  var cell = from
  for rocks in 0..=widest_work {
    cell = grid.neighbor(cell, side)
    if snapshot.heights[cell] >= waterline { return rocks + 1 }
    if shows_water(cell, snapshot) { return rocks }
  }

  0
}

// The stretch of road that leads to a turning, from there westward, for as far as it's dry.
fn approach(turning: Vec2, snapshot: Snapshot) -> List<Vec2> {
  road =
    List.filled_by(10, k => streets.set_back(turning.x - F32(k + 1), streets.setback_of(turning)))
  road[..(road.find_where(place => not snapshot.is_dry(place)) else road.size)]
}

// ## One truck

// `driven` counts steps of the route, on the way out and then on the way back.
pub type Truck {
  pub readonly lot: Lot,
  pub readonly target: Target,
  route: List<Vec2>,
  driven: F32 = 0,
  has_turned_back: Bool = false,
} where route.size > 0

// Returns true at the moment when the truck arrives.
pub fn Truck.drive(edit self, seconds: F32) -> Bool {
  claim if old @has_turned_back { @has_turned_back and not result }

  was_due = @is_due()
  @driven += seconds * cells_a_second
  was_due and not @is_due()
}

// One that's on its way out turns round where it is, and keeps its load.
pub fn Truck.turn_back(edit self) {
  claim not @is_due() and @lot == old @lot and (@has_turned_back or not old @is_due())

  if @is_due() {
    (@driven, @has_turned_back) = (@round_trip() - @driven, true)
  }
}

// Whether it's still going to tip.
pub fn Truck.is_due(self) -> Bool { not @has_turned_back and @driven < F32(@route.size) }

pub fn Truck.is_loaded(self) -> Bool { @is_due() or @has_turned_back }

pub fn Truck.has_left(self) -> Bool { @progress() < 0 }

// How far along its route it is.
pub fn Truck.progress(self) -> F32 { min(@driven, @round_trip() - @driven) }

fn Truck.round_trip(self) -> F32 { F32(@route.size) * 2 + tipping_cells }

pub fn Truck.place(self) -> Vec2 { @place_at(@progress()) }

pub fn Truck.heading(self) -> Vec2 {
  along = min(@progress(), F32(@route.size - 1))
  outward = (@place_at(along + 1) - @place_at(along - 1)).normalize() else shading.vec2(1, 0)
  if @progress() < @driven { outward * -1 } else { outward }
}

fn Truck.place_at(self, along: F32) -> Vec2 {
  step = along.to_int_clamped(0, @route.size - 1)
  @route[step].mix(@route[min(step + 1, @route.size - 1)], along - F32(step))
}
