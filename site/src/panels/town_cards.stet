// A card for each town, which stands on the map just inland of it.
import shading { Vec2, vec2 }
import ../report { TownReport, signed_meters }
import ../rules/towns { Town }
import ../scene/framing { Framing }
import ../streets

pub view TownCards(towns: [TownReport], shows_trends: Bool, framing: Framing) {
  <ul aria-label="Towns" class.turned={framing.is_turned}>
    for figures in towns {
      spot = framing.spot_of(card_place(figures.town))
      <li
        class="panel"
        class.aside={figures.town == :last_haven}
        class.gain={figures.gain > 0}
        class.loss={figures.gain < 0}
        style.--x="{spot.x * 100}%"
        style.--y="{spot.y * 100}%"
      >
        <h2>{figures.town.label}</h2>
        <strong>{signed_meters(figures.gain)}</strong>
        if shows_trends { <Trend history={figures.history}/> }
        if figures.toll() is some(toll) { <small>{toll}</small> }
      </li>
    }
  </ul>
}

// Where a card's seaward edge is, which is just behind its town's last homes. Last Haven is so far
// south that its card stands aside, to the west of this place.
fn card_place(town: Town) -> Vec2 {
  if town == :last_haven { vec2(153.5, 75.5) } else { streets.set_back(town.center, 14.5) }
}

view Trend(history: [F32]) {
  <svg viewBox="0 -12 60 24" aria-hidden="true">
    <line x1="0" y1="0" x2="60" y2="0"/>
    <polyline points={trend_points(history)}/>
  </svg>
}

// The scale is at least 20 m each way, so that a trifle doesn't look like a disaster.
fn trend_points(history: [F32]) -> Text {
  extent = max(history.map(gain => gain.abs()).max() else 0, 20)
  spacing = 60 / F32(max(history.size - 1, 1))
  List
    .filled_by(
      history.size,
      k => "{(F32(k) * spacing).to_fixed(1)},{(history[k] / extent * -11).to_fixed(1)}",
    )
    .join(" ")
}

expect trend_points([]) == ""
expect trend_points([4, 20, -40]) == "0.0,-1.1 30.0,-5.5 60.0,11.0"
