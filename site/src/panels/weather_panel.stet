// The controls for the swell and for the passing of time.
import icons { Icon }
import math { pi }
import ../asking
import ../controls
import ../report { Report }
import ../rules/weather { Slant, max_slant }
import ../world { Pace }

pub view WeatherPanel(figures: Report) {
  <section class="panel" aria-label="Weather">
    <Dial/>
    // The slider follows the arrow's tail, so its left end is a swell from the west.
    <input
      type="range"
      aria-label="Swell direction"
      aria-valuetext={describe(controls.slant)}
      min={-max_slant}
      max={max_slant}
      value={-controls.slant}
      disabled={asking.is_open}
      on.input={controls.turn_swell((-value).clamp(-max_slant, max_slant))}
    />
    <p class="swell">{describe(controls.slant)}</p>
    <div>
      for pace in Pace.all {
        <button
          class="ghost icon small"
          aria-label={pace.label}
          data-tip={pace.label}
          aria-pressed={controls.pace == pace}
          disabled={asking.is_open}
          on.click={controls.set_pace(pace)}
        >
          match pace {
            :paused => <Icon name={icons.pause}/>
            :steady => <Icon name={icons.play}/>
            :fast => <Icon name={icons.fast_forward}/>
          }
        </button>
      }
      <button
        class="ghost icon small"
        aria-label="Call up a storm"
        data-tip="Call up a storm"
        disabled={figures.is_stormy or asking.is_open}
        on.click={controls.give(:start_storm)}
      >
        <Icon name={icons.cloud_lightning}/>
      </button>
    </div>
    <p class="date">
      "Year {figures.day / weather.days_a_year + 1}, {if figures.is_stormy { "stormy" } else { "fair" }}"
    </p>
  </section>
}

// An arrow that swings about a point on a little beach.
view Dial() {
  // The id of the pointer that's turning it.
  var holder: Int? = none

  <svg
    viewBox="-60 -56 120 64"
    aria-hidden="true"
    class.disabled={asking.is_open}
    on.pointerdown={
      if event.button != 0 or (@holder is not none and @holder != event.id) { return }
      @holder = event.id
      controls.turn_swell(slant_toward(event))
    }
    on.pointermove={if @holder == event.id { controls.turn_swell(slant_toward(event)) }}
    on.pointerup={if @holder == event.id { @holder = none }}
    on.pointercancel={if @holder == event.id { @holder = none }}
  >
    <path class="sea" d="M-55 0 A55 55 0 0 1 55 0 Z"/>
    <rect class="beach" x="-55" y="0" width="110" height="7"/>
    <g transform="rotate({-controls.slant})">
      <path class="crests" d="M-20 -36 H20 M-16 -28 H16 M-12 -20 H12"/>
      <path class="arrow" d="M0 -46 V-3 M-6 -11 L0 -3 L6 -11"/>
      <circle cx="0" cy="-46" r="5.5"/>
    </g>
  </svg>
}

fn slant_toward(event: PointerEvent) -> Slant {
  (west, seaward) = (event.width / 2.0 - event.x, event.height * 56.0 / 64.0 - event.y)
  (west.atan2(max(seaward, 1.0)) * 180.0 / pi).round().to_int_clamped(-max_slant, max_slant)
}

fn describe(slant: Slant) -> Text {
  if slant == 0 { return "Swell straight onshore" }
  "Swell {slant.abs()}° from the {if slant > 0 { "west" } else { "east" }}"
}
