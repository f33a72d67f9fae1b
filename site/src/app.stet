// The page: the map, and the panels that float over it.
import site
import widgets/toasts
import widgets/tooltips
import ./panels/ledger { Ledger }
import ./panels/masthead { Masthead }
import ./panels/toolbar { Toolbar }
import ./panels/town_cards { TownCards }
import ./panels/weather_panel { WeatherPanel }
import ./stage { Stage }

const config = site.Config { wasm: ["site/src/engine"] }

view Page() {
  <main class="light">
    <div class="map">
      <Stage/>
      <TownCards towns={stage.figures.towns} framing={stage.map_framing}/>
    </div>
    <Masthead figures={stage.figures}/>
    <WeatherPanel figures={stage.figures}/>
    <Ledger tally={stage.figures.tally}/>
    <Toolbar/>
    <tooltips.Tooltips/>
    <toasts.ToastList/>
  </main>
}
