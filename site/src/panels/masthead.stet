// The title, the answer to its question, and the key to the map.
import ../controls
import ../report { Report }

pub view Masthead(figures: Report) {
  <header>
    <h1>"Who Took Our Beach?"</h1>
    <p class="verdict">{report.verdict(figures.towns)}</p>
    <div class="panel key">
      <label>
        <input
          type="checkbox"
          role="switch"
          checked={controls.shows_ghost}
          on.change={controls.show_ghost(checked)}
        />
        "Ghost shoreline"
      </label>
      <GhostKey/>
    </div>
  </header>
}

pub view GhostKey() {
  <span class="dashes">"without your works"</span>
  <span class="gained">"gained"</span>
  <span class="lost">"lost"</span>
}
