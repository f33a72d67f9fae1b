// Everything that happens on the coast. Nothing here is on the GPU, so it outlasts the loss of one.
import ./rules/comparison { Comparison }
import ./rules/weather { Weather }

pub const days_a_second = 20

// `time` is in the viewer's seconds. `shown_slant` follows the swell smoothly, so that the waves on
// the screen swing round and don't jump.
pub type World {
  pub readonly coasts: Comparison,
  pub readonly weather: Weather,
  pub readonly time: F64 = 0.0,
  pub readonly shown_slant: F32 = F32(weather.usual_slant),
  days_owed: F32 = 0,
}

pub fn World.new() -> World { World { coasts: Comparison(), weather: Weather() } }

pub fn World.step(edit self, seconds: F32) {
  @time += seconds
  @shown_slant += (F32(@weather.swell().slant) - @shown_slant) * min(seconds * 1.5, 1)
  @days_owed += seconds * days_a_second
  while @days_owed >= 1 {
    @days_owed -= 1
    @pass_day()
  }
}

fn World.pass_day(edit self) {
  @weather.pass_day()
  @coasts.pass_day(@weather.swell())
}
