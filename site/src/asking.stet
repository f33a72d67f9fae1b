// The inquiry that's open, if there is one, and the workers that do its reruns.
import browser
import worker
import ./engine { Hearing }
import ./inquiry { Inquiry, StandIn }
import ./notices
import ./rules/rerun { Dossier }
import ./world { World }

// A worker says how far it has got after this many days and deeds.
const events_between_reports = 200

pub var is_open = false

// This is none until the frame after the viewer has asked, when the world is next at hand.
pub var current: Inquiry? = none

// How much of each suspect's rerun is done, from 0 to 1.
pub var progress: List<F64> = []

var next_row: Size = 0

// The row that was last chosen is kept, so that "Back" can return to it.
pub var last_chosen: Size? = none
var is_on_map = false

pub live stand_in = find_stand_in()

fn find_stand_in() -> StandIn? {
  if @is_on_map { (try @current).stand_in(try @last_chosen) } else { none }
}

// It shows the table, even if the inquiry is open already.
pub fn open() { (@is_open, @is_on_map) = (true, false) }

pub fn choose(row: Size) { (@last_chosen, @is_on_map) = (row, true) }

pub fn close() {
  rerun_all.stop()
  (@is_open, @current, @progress, @last_chosen) = (false, none, [], none)
}

pub fn begin(world: World) {
  suspects = world.suspects()
  (@progress, @next_row) = (List.filled(suspects.size, 0.0), 0)
  @current = Inquiry(world.report().towns, suspects)
  rerun_all(world.dossier())
}

type NoWorker {}

action rerun_all(dossier: Dossier) {
  restart if running

  cores = navigator.hardware_concurrency.to_int_clamped(1, Size.largest())
  workers = List.filled_by(min(cores, @progress.size), k => k)
  _ = await all_of(workers, _ => await rerun_some(dossier)) catch NoWorker(_) {
    notices.show("The inquiry couldn't be loaded. Check your connection, and ask again.")
    close()
  }
}

// One worker takes the next suspect that's waiting, until there are none.
fn rerun_some(dossier: Dossier) {
  var kept = await worker.keep(() => no_hearing()) else fail NoWorker {}
  while @current?.suspects.get(@next_row) is some(suspect) {
    (row, charge) = (@next_row, suspect.charge)
    @next_row += 1
    await kept.run((edit hearing) => { hearing = engine.hear(dossier, charge) })
    loop {
      (share, finding) = await kept.run((edit hearing) => {
        edit begun = hearing else panic("it has begun")
        (begun.advance(events_between_reports), begun.finding())
      })

      @progress[row] = share
      if finding is some(found) and edit @current is some(asked) {
        asked.record(row, found)
        break
      }
    }
  }
}

fn no_hearing() -> Hearing? { none }
