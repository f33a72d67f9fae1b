// The world, which passes time and hands each order to the module that carries it out. Nothing here
// is on the GPU, so it outlasts the loss of one.
import shading { Vec2 }
import ./buildings { Building }
import ./engine { Engine, Snapshot }
import ./report { Report, Trends }
import ./rules/rerun { Dossier }
import ./rules/sand
import ./rules/suspects { Suspect }
import ./rules/waves { Waves }
import ./rules/weather { Slant, Swell, Weather }
import ./rules/works { Work }
import ./stories { Story }
import ./tools { Gesture }
import ./trucks { Fleet }
import ./undo { Step }

// `swing` is how quickly the crests on the screen turn to follow the swell.
pub table Pace | label: Str     | days_a_second: F32 | swing: F32 {
  paused       | "Pause"        | 0                  | 5
  steady       | "Play"         | 30                 | 1.5
  fast         | "Fast forward" | 90                 | 1.5
}

// The page opens this far into a story, so that there's already a difference to see.
const opening_day = 360

pub type Order = use_tool(Gesture) | undo | turn_swell(Slant) | start_storm

// `time` is in the viewer's seconds. `shown_slant` follows the swell smoothly, so that the waves on
// the screen swing round and don't jump. `is_paused` lasts until the next day passes, so that the
// waves from before a pause never come back. `steps` has what can be undone, with the latest last.
pub type World {
  engine: Engine,
  pub readonly snapshot: Snapshot,
  pub readonly snapshot_count: Int = 0,
  pub readonly weather: Weather,
  pub readonly buildings: List<Building>,
  pub readonly fleet: Fleet = Fleet(),
  pub readonly time: F64 = 0.0,
  shown_slant: F32 = F32(weather.usual_slant),
  is_paused: Bool = false,
  days_owed: F32 = 0,
  trends: Trends = Trends(),
  notices: List<Text> = [],
  steps: List<Step> = [],
}
  // The coasts have had one swell for each of the weather's days.
  claim @engine.comparison().swells.size == @weather.day
  // No building is left standing where the snapshot has the sea, on either coast.
  claim every building in @buildings { building.has_weathered(building, @snapshot) }
  // Nobody is blamed for a home that the weather took: until someone acts, both lose the same ones.
  claim @engine.comparison().is_touched
    or every building in @buildings { (building.fell_at is not none) == building.fell_on_ghost }

// The swell of each day so far. The ghost is the coast that these would have made alone.
pub spec fn World.swells(self) -> List<Swell> { @engine.comparison().swells }

// All that has happened to the weather since then is that days have passed, and both coasts have
// had each of those days' swells.
pub spec fn World.has_had_weather_since(self, weather: Weather, swells: [Swell]) -> Bool {
  weather.outlook(@weather.day - weather.day) is some(outlook)
    and @weather == outlook.weather
    and @swells() == swells + outlook.swells
}

// The snapshot, from which the page draws the coasts, is of the coasts as they are now.
pub spec fn World.is_up_to_date(self) -> Bool {
  identical(@snapshot, @engine.snapshot(@swell_to_show()))
    and (not @is_paused or @shows_present_waves())
}

// The waves that the page is given are those that the swell, as it's now set, makes over the real
// coast's sand and works as they now stand.
pub spec fn World.shows_present_waves(self) -> Bool {
  real = @engine.comparison().real
  present = Waves(@weather.swell(), real.sand.cells, real.covers)
  identical(@snapshot.energy, present.energy.map(energy => F32(energy) / sand.storm_energy))
}

// Each of those buildings has now been set against the snapshot.
pub spec fn World.has_weathered(self, buildings: [Building]) -> Bool {
  @buildings.size == buildings.size
    and every k, building in @buildings { building.has_weathered(buildings[k], @snapshot) }
}

// Each of those buildings that had fallen, on either coast, is still down.
pub spec fn World.keeps_ruins(self, buildings: [Building]) -> Bool {
  @buildings.size == buildings.size and every k, before in buildings {
    (before.fell_at is none or @buildings[k].fell_at is not none)
      and (not before.fell_on_ghost or @buildings[k].fell_on_ghost)
  }
}

pub fn World.new() -> World {
  claim result.swells() == [] and result.weather == Weather() and result.is_up_to_date()
  claim not result.engine.comparison().is_touched

  started = engine.start()
  snapshot = started.snapshot()
  var all = buildings.lay_out()
  for edit building in all { building.weather(snapshot, 0) }
  World { snapshot, engine: started, weather: Weather(), buildings: all }
}

pub fn World.from_story(story: Story) -> World {
  claim result.swells() == [] and result.weather == Weather() and result.is_up_to_date()
  claim not result.can_undo()

  var world = World()
  for gesture in story.gestures() {
    invariant world.is_up_to_date()

    world.obey(:use_tool(gesture))
  }

  world.steps.clear()  // A story's own works and trucks can't be undone.
  world
}

pub fn World.opening() -> World {
  claim result.weather.day == opening_day
  claim result.has_had_weather_since(Weather(), []) and result.is_up_to_date()

  var world = World.from_story(:first_wall)
  world.pass_days(opening_day)
  world
}

// ## What the page is told

// What the viewer should be told, since the last time that this was called.
pub fn World.take_notices(edit self) -> List<Text> { replace(edit @notices, []) }

pub fn World.can_undo(self) -> Bool { not @steps.is_empty() }

pub fn World.swell_heading(self) -> Vec2 { waves.heading_of(@shown_slant) }

pub fn World.work_near(self, place: Vec2) -> Work? { @engine.work_near(place) }

pub fn World.report(self) -> Report {
  claim result.is_true_to(@snapshot, @buildings)

  Report(@snapshot, @buildings, @trends, @weather)
}

pub fn World.suspects(self) -> List<Suspect> { @engine.suspects() }

pub fn World.dossier(self) -> Dossier {
  claim result.is_true_to(@engine.comparison())

  @engine.dossier(buildings.homes_among(@buildings))
}

// ## Orders

pub fn World.obey(edit self, order: Order) {
  claim @swells() == old @swells() and @is_up_to_date() and @has_weathered(old @buildings)

  // A tool or its undoing can't change the weather, and the weather's controls can't change either
  // coast.
  claim match order {
    :use_tool(_) | :undo => @weather == old @weather
    :turn_swell(slant) => @weather.slant == slant and identical(@engine, old @engine)
    :start_storm => @weather.is_stormy() and identical(@engine, old @engine)
  }

  // No order changes the date or the ghost.
  claim @weather.day == old @weather.day
  claim identical(@engine.comparison().ghost, old @engine.comparison().ghost)

  // The dial doesn't start or end a storm, and a storm doesn't turn the dial.
  claim order is :start_storm or @weather.is_stormy() == old @weather.is_stormy()
  claim order is :turn_swell(_) or @weather.slant == old @weather.slant

  match order {
    :use_tool(gesture) => @use_tool(gesture)
    :undo => undo.latest(edit @steps, edit @engine, edit @fleet, edit @notices)
    :turn_swell(slant) => @weather.slant = slant
    :start_storm => @weather.start_storm()
  }

  @take_snapshot()
}

fn World.use_tool(edit self, gesture: Gesture) {
  // Either it adds one step, which says what it did, or it did nothing.
  spec before = old @engine.comparison()
  claim if @steps.size > (old @steps).size {
    @steps.last() is some(step)
      and identical(@steps, old @steps + [step])
      and step.is_done(before, @engine.comparison())
  } else {
    identical(@steps, old @steps) and identical(@engine.comparison(), before)
  }

  done = gesture.carry_out(@snapshot, edit @engine, edit @fleet, edit @notices)
  if done is some(step) { @steps.push(step) }
}

// ## Time

// A pause stops the days, but the waves and the trucks go on rolling.
pub fn World.step(edit self, seconds: F32, pace: Pace) {
  claim @has_had_weather_since(old @weather, old @swells())
  claim if old @is_up_to_date() { @is_up_to_date() }
  claim @keeps_ruins(old @buildings)

  // Time alone builds nothing, and it only touches the real coast by a truck that was sent.
  claim identical(@engine.comparison().real.works, old @engine.comparison().real.works)
  claim if old @fleet.trucks.is_empty() {
    @engine.comparison().is_touched == old @engine.comparison().is_touched
  }

  // A pause shows the present waves, and showing them changes neither the weather nor the coasts.
  claim if pace == :paused and old @is_up_to_date() { @shows_present_waves() }
  claim if pace == :paused { @weather == old @weather }
  claim if pace == :paused and old @fleet.trucks.is_empty() { identical(@engine, old @engine) }

  @mark_time(seconds, pace)
  @drive_trucks(seconds)
  if pace == :paused { return @pause() }
  @days_owed += seconds * pace.days_a_second
  days = @days_owed.to_int_clamped()
  @days_owed -= F32(days)
  @pass_days(days)
}

// Only the picture moves on. This is all of a frame while an inquiry is open.
pub fn World.mark_time(edit self, seconds: F32, pace: Pace) {
  claim identical(@engine, old @engine) and identical(@snapshot, old @snapshot)
  claim @weather == old @weather and identical(@days_owed, old @days_owed)
  claim identical(@buildings, old @buildings) and identical(@fleet, old @fleet)

  @time += seconds
  @shown_slant += (F32(@weather.swell().slant) - @shown_slant) * min(seconds * pace.swing, 1)
}

fn World.pause(edit self) {
  claim @is_paused and @weather == old @weather and identical(@engine, old @engine)
  claim if old @is_up_to_date() { @is_up_to_date() }
  claim @keeps_ruins(old @buildings)

  if @is_paused { return }
  @is_paused = true
  @take_snapshot()
}

fn World.pass_days(edit self, days: Int) {
  claim @weather.day == old @weather.day + max(days, 0) and @keeps_ruins(old @buildings)
  claim identical(@engine.comparison().real.works, old @engine.comparison().real.works)
  claim @engine.comparison().is_touched == old @engine.comparison().is_touched
  claim @has_had_weather_since(old @weather, old @swells())
  claim if days > 0 { @is_up_to_date() } else { identical(self, old self) }

  for passed in 0..days {
    invariant @weather.day == old @weather.day + passed
    invariant (old @weather).outlook(passed) is some(outlook)
      and @weather == outlook.weather
      and @swells() == old @swells() + outlook.swells

    // Without this, the proof takes a long search.
    proof weather.outlook_goes_on(old @weather, passed)
    @pass_day()
  }
}

fn World.drive_trucks(edit self, seconds: F32) {
  claim @weather == old @weather and @swells() == old @swells() and @keeps_ruins(old @buildings)
  claim identical(@engine.comparison().real.works, old @engine.comparison().real.works)
  claim if old @fleet.trucks.is_empty() { identical(@engine, old @engine) }
  claim if old @is_up_to_date() { @is_up_to_date() }

  arrivals = @fleet.drive(seconds)
  if arrivals.is_empty() { return }
  for arrival in arrivals {
    tipping = @engine.tip_load(arrival.target, arrival.lot)
    if trucks.notice_of(tipping, arrival.lot.color) is some(notice) { @notices.push(notice) }
  }

  @take_snapshot()
}

// A day works out its own waves. In a pause there's none to do so, and the snapshot has to.
fn World.swell_to_show(self) -> Swell? {
  if @is_paused { @weather.swell() } else { none }
}

fn World.take_snapshot(edit self) {
  claim @is_up_to_date() and @has_weathered(old @buildings)

  @snapshot = @engine.snapshot(@swell_to_show())
  @snapshot_count += 1
  for edit building in @buildings { building.weather(@snapshot, F32(@time)) }
}

fn World.pass_day(edit self) {
  claim (old @weather).tomorrow() == @weather and @weather.day == old @weather.day + 1
  claim @swells() == old @swells() + [@weather.swell()]

  // Every day's sea is set against the buildings, however many days a frame has.
  claim @is_up_to_date() and @has_weathered(old @buildings)

  // The page is given that day's own waves, even straight after a pause.
  claim identical(@snapshot, @engine.snapshot(swell: none))

  @trends.note(@weather.day, @snapshot.gains)
  @weather.pass_day()
  @engine.pass_day(@weather.swell())
  @is_paused = false
  @take_snapshot()
}
