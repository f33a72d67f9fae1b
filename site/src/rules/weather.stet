// The swell that reaches the coast each day. It depends on the date and on what the viewer has
// chosen, and never on the coast.
import shading { noise, smoothstep, vec2 }
import ./sand { Energy, storm_energy }

pub const days_a_year = 365
pub const max_slant = 50

// How far the swell is turned from straight onshore, in degrees. It's positive toward the east.
pub type Slant = Int where -max_slant <= it <= max_slant
pub data Swell { slant: Slant, energy: Energy }

pub const usual_slant: Slant = 32
pub const fair_energy = 500

const storm_days = 240
const days_between_storms = 5 * days_a_year

pub type Weather {
  pub slant: Slant = usual_slant,
  pub readonly day: Int = 0,
  storm_start: Int = 3 * days_a_year,
}

pub fn Weather.new() -> Weather { Weather {} }

pub fn Weather.pass_day(edit self) {
  @day += 1
  if @day >= @storm_start + storm_days { @storm_start += days_between_storms }
}

// Only claims call this. To a proof it's none if the count of days would overflow.
pub fn Weather.tomorrow(take self) -> Weather? {
  @pass_day()
  self
}

// The weather after some days in which nobody changes it, and the swell on each of those days.
pub spec data Outlook { weather: Weather, swells: List<Swell> }

pub spec fn Weather.outlook(self, days: Int) -> Outlook? {
  if days <= 0 { return Outlook { weather: self, swells: [] } }
  earlier = try @outlook(days - 1)
  weather = try earlier.weather.tomorrow()
  Outlook { weather, swells: earlier.swells + [weather.swell()] }
}

pub proof fn outlook_goes_on(start: Weather, days: Int) {
  require days >= 0
  claim if start.outlook(days) is some(earlier) and earlier.weather.tomorrow() is some(weather) {
    start.outlook(days + 1) == Outlook { weather, swells: earlier.swells + [weather.swell()] }
  }
}

pub fn Weather.is_stormy(self) -> Bool { @day >= @storm_start }

pub fn Weather.start_storm(edit self) {
  claim @is_stormy() and @day == old @day and @slant == old @slant

  @storm_start = min(@storm_start, @day)
}

// This rises from 0 to 1 as a stormy season sets in, and falls again at its end.
pub fn Weather.storminess(self) -> F32 {
  progress = F32(@day - @storm_start) / F32(storm_days)
  smoothstep(0, 0.2, progress) * smoothstep(1, 0.7, progress)
}

// The swell wanders a few degrees to either side of the slant that was chosen.
pub fn Weather.swell(self) -> Swell {
  veer = (noise(vec2(F32(@day) / 200, 0.5)) - 0.5) * 16
  fair = F32(fair_energy) + (noise(vec2(F32(@day) / 150, 7.5)) - 0.5) * 200
  Swell {
    slant: (F32(@slant) + veer).round().to_int_clamped(-max_slant, max_slant),
    energy: shading.mix(fair, F32(storm_energy), @storminess()).to_int_clamped(0, storm_energy),
  }
}
