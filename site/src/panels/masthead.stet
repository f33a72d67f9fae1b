// The title, the answer to its question, and the key to the map.
import ../asking
import ../controls
import ../report { TownReport }

pub view Masthead(towns: [TownReport]) {
  <header>
    <h1>"Who Took Our Beach?"</h1>
    <p class="verdict">{report.verdict(towns)}</p>
    <div class="panel key">
      <label>
        <input
          type="checkbox"
          role="switch"
          checked={controls.shows_ghost or asking.stand_in is not none}
          disabled={asking.is_open}
          on.change={controls.show_ghost(checked)}
        />
        "Ghost shoreline"
      </label>
      <GhostKey/>
    </div>
  </header>
}

pub view GhostKey() {
  <span class="dashes">
    if asking.stand_in is none { "without your works" } else { "without the suspect" }
  </span>
  <span class="gained">"gained"</span>
  <span class="lost">"lost"</span>
}
