// The inquiry's answers, and the table that they come from.
import fields
import extra/data_table
import widgets/dialog
import ../asking
import ../inquiry { Entry, Inquiry }
import ../report
import ../rules/towns { Town }

pub view InquiryTable() {
  <dialog.AlertDialog class="inquiry" aria-label="The inquiry" on.close={asking.close()}>
    <header>
      <h2 tabindex="-1" autofocus={asking.last_chosen is none}>"Who took it?"</h2>
      <button class="small" on.click={asking.close()}>"Close"</button>
    </header>
    if asking.current is some(asked) {
      if asked.suspects.is_empty() {
        <p>"There are no suspects yet."</p>
      } else {
        <Answers asked={asked}/>
        <Entries asked={asked}/>
        <p class="muted note">
          "Each row has the meters of beach that a suspect gave or took, found by running the coast "
          "again without it. Choose one to see that on the map."
        </p>
      }
    }
  </dialog.AlertDialog>
}

view Answers(asked: Inquiry) {
  <div class="answers" role="status">
    if asked.is_done() {
      for town in Town.all {
        if asked.answer(town) is some(answer) { <p>{answer}</p> }
      }
    } else {
      done = asked.findings.count(finding => finding is not none)
      <label>
        "{done} of {asked.suspects.size.with_noun("rerun", "reruns")} done"
        <progress max={asked.suspects.size} value={asking.progress.sum()}></progress>
      </label>
    }
  </div>
}

// `entries` has one for each town, or none while they're awaited. Only a suspect's line has a
// `row`.
data Line { name: Text, row: Size? = none, is_removed: Bool = false, entries: List<Entry> }

Line is fields.Fields

fn lines_of(asked: Inquiry) -> List<Line> {
  suspects = List.filled_by(asked.suspects.size, row => Line {
    name: asked.suspects[row].name,
    row,
    is_removed: asked.suspects[row].is_removed,
    entries: Town.all.filter_map(town => asked.entry(row, town)),
  })

  columns = Town.all.filter_map(town => asked.column(town))
  suspects + [
    Line { name: "Together", entries: columns.map(column => Entry { meters: column.together }) },
    Line { name: "In all", entries: Town.all.map(town => Entry { meters: asked.in_all(town) }) },
  ]
}

view Entries(asked: Inquiry) {
  live columns = [data_table.column("name", "Suspect", sortable: false)] + Town.all.map(
    town => data_table.column(
      town.name,
      town.label,
      sortable: false,
      numeric: true,
      has_data: false,
    )
  )

  // It's one long page, since a list that only draws what's in view can't give a row the focus.
  live lines = lines_of(asked)
  live one_page = data_table.Query { page_size: @lines.size }
  live table = data_table.table(@lines, line => line.name, @columns, @one_page)

  <data_table.Table table={@table} label="Meters of beach" cards={false} class="entries">
    view cell(line, field) {
      if Town.from_name(field) is some(town) {
        <Meters entry={line.entries.get(Int(town))}/>
      } else if line.row is some(row) {
        <button
          class="link row-link"
          disabled={line.entries.is_empty()}
          autofocus={asking.last_chosen == row}
          on.click={asking.choose(row)}
        >
          {line.name}
        </button>
        if line.is_removed { " " <small>"removed"</small> }
      } else {
        <b>{line.name}</b>
      }
    }
  </data_table.Table>
}

view Meters(entry: Entry?) {
  if entry is some(known) {
    <span class.gain={known.meters > 0} class.loss={known.meters < 0}>
      {report.signed(known.meters)}
    </span>
    if known.toll() is some(toll) { " " <small>{toll}</small> }
  } else {
    <span class="muted">"…"</span>
  }
}
