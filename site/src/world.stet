// Everything that happens on the coast. Nothing here is on the GPU, so it outlasts the loss of one.
import ./engine { Engine, Snapshot }
import ./rules/weather { Weather }

pub const days_a_second = 20

// `time` is in the viewer's seconds. `shown_slant` follows the swell smoothly, so that the waves on
// the screen swing round and don't jump.
pub type World {
  engine: Engine,
  pub readonly snapshot: Snapshot,
  pub readonly weather: Weather,
  pub readonly time: F64 = 0.0,
  pub readonly shown_slant: F32 = F32(weather.usual_slant),
  days_owed: F32 = 0,
}

pub fn World.new() -> World {
  started = engine.start()
  World { snapshot: started.snapshot(), engine: started, weather: Weather() }
}

pub fn World.step(edit self, seconds: F32) {
  @time += seconds
  @shown_slant += (F32(@weather.swell().slant) - @shown_slant) * min(seconds * 1.5, 1)
  @days_owed += seconds * days_a_second
  if @days_owed < 1 { return }
  while @days_owed >= 1 {
    @days_owed -= 1
    @pass_day()
  }

  @snapshot = @engine.snapshot()
}

fn World.pass_day(edit self) {
  @weather.pass_day()
  @engine.pass_day(@weather.swell())
}
