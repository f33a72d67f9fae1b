// The page: the map, and the panels that float over it.
import site
import widgets/tooltips
import ./asking
import ./controls
import ./keys
import ./panels/help { Help }
import ./panels/inquiry_table { InquiryTable }
import ./panels/ledger { Ledger }
import ./panels/masthead { Masthead }
import ./panels/toolbar { Toolbar }
import ./panels/town_cards { TownCards }
import ./panels/weather_panel { WeatherPanel }
import ./stage { Stage }

const config = site.Config { wasm: ["site/src/engine"] }

view Page() {
  <main class="light" on.keydown={keys.press(event)}>
    <div class="map">
      <Stage/>
      <TownCards
        towns={stage.cards}
        shows_trends={asking.stand_in is none}
        framing={stage.map_framing}
      />
    </div>
    <Masthead towns={stage.cards}/>
    <WeatherPanel figures={stage.figures}/>
    <Ledger tally={stage.figures.tally}/>
    <Toolbar can_undo={stage.can_undo}/>
    if asking.is_open and asking.stand_in is none { <InquiryTable/> }
    if controls.shows_help {
      <Help tally={stage.figures.tally} on.close={controls.show_help(false)}/>
    }
    <tooltips.Tooltips/>
  </main>
}
