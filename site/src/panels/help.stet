// A few words on what's happening, and on what to try. It repeats the ghost's key and the sand's
// figures, since a small window has no room for them.
import widgets/dialog
import widgets/shortcuts
import ../keys
import ../notices
import ../rules/sand { Tally }
import ../undo
import ./ledger { SandFigures }
import ./masthead { GhostKey }

pub view Help(tally: Tally, on.close) {
  <dialog.Dialog aria-label="How it works" on.close={on.close()}>
    <h2 tabindex="-1" autofocus>"A beach is a slow river of sand"</h2>
    <p>
      "Waves that arrive at a slant pass sand along the shore. A town keeps its beach only while as "
      "much comes in as goes out, so whatever one town catches, the next goes without."
    </p>
    <p>
      "The dashed line is a ghost of this coast, which gets the same weather and none of your works. "
      "Each town's card says how much wider or narrower its shore is than the ghost's, on average."
    </p>
    <p class="key"><GhostKey/></p>
    <div class="sand"><SandFigures tally={tally}/></div>
    <p>
      "“Who took it?” opens an inquiry. It runs the coast again from the first day without each wall, "
      "barrier and color of sand, and shows the meters that each gave to a town or took from it. "
      "Works help and hinder each other, so “Together” has what's left over. Choose a row, and the "
      "ghost becomes the coast without that suspect. No day passes until you close it."
    </p>
    <p>
      "“Undo” takes back your latest click or drag, and then the one before. A work that you built is "
      "taken away, one that you removed is put back, and sand goes back to the quarry. It doesn't turn "
      "back time, so what the waves have done meanwhile stays done. Sand can only be taken back for "
      "{undo.days_to_undo_sand} days after its last truck has tipped."
    </p>
    <p>
      "Try tipping colored sand east of Netherby, and watch it build the spit. Or put a barrier just "
      "offshore, and see a bar grow out to meet it. Can you leave all four towns better off?"
    </p>
    <p>
      "When the map has the focus, the arrow keys move your tool and Enter uses it. Hold Shift with "
      "the arrows to drag."
    </p>
    <shortcuts.Sheet commands={keys.commands}/>
    // Trucks go on behind the dialog, where a screen reader can't hear their notices.
    <p class="sr-only" role="status">{notices.latest else ""}</p>
    <footer><button class="primary" on.click={on.close()}>"Back to the beach"</button></footer>
  </dialog.Dialog>
}
