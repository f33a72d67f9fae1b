// Where all the sand is.
import ../report
import ../rules/sand { Tally }

pub view Ledger(tally: Tally) {
  <section class="panel" aria-label="Sand"><SandFigures tally={tally}/></section>
}

pub view SandFigures(tally: Tally) {
  <h2>"Sand, in m³"</h2>
  <dl>
    for line in report.ledger_lines(tally) {
      <div><dt>{line.label}</dt><dd>{line.cubic_meters.with_commas()}</dd></div>
    }
  </dl>
}
