// The viewer's tools, and what a click or a drag with one does.
import shading { Vec2, clamp, vec2 }
import ./engine { Engine, Snapshot }
import ./rules/grid
import ./rules/pile { Color }
import ./rules/works { Kind, Work }
import ./trucks { Fleet }
import ./undo { Step }

const shortest_drag = 3
const longest_work = 45
const cells_between_loads = 4
const most_loads = 12

pub table Tool | label: Str    | builds: Kind? | tips: Color? {
  wall         | "Rock wall"   | :wall         | none
  barrier      | "Barrier"     | :barrier      | none
  pink         | "Pink sand"   | none          | :pink
  violet       | "Violet sand" | none          | :violet
  orange       | "Orange sand" | none          | :orange
  remove       | "Remove"      | none          | none
}

pub table hint(tool: Tool) -> Str {
  :wall    => "Click the shore to build a wall, or drag to draw one. It stops sand and waves."
  :barrier => "Click or drag in the sea. A barrier calms the waves, and sand settles behind it."
  :remove  => "Click a wall or a barrier to take it away."
  else     => "Click or drag along the shore to send trucks, and watch where their sand goes."
}

// A click is a gesture that ends where it began.
pub data Gesture { tool: Tool, from: Vec2, to: Vec2 }

// Returns the step that undo would take back. If there's none, it did nothing, and a notice says
// why.
pub fn Gesture.carry_out(
  self,
  snapshot: Snapshot,
  edit engine: Engine,
  edit fleet: Fleet,
  edit notices: List<Text>,
) -> Step? {
  if @proposal(snapshot) is some(work) {
    if refusal_of(work, snapshot) is some(refusal) {
      notices.push(refusal)
      return none
    }

    engine.build(work)
    :built(work)
  } else if @tool.tips is some(color) {
    :sent(try fleet.send_lot(color, @tipping_places(), snapshot, edit notices))
  } else if engine.remove_near(@to) is some(removal) {
    :removed(removal)
  } else {
    notices.push("There's no wall or barrier there.")
    none
  }
}

fn refusal_of(work: Work, snapshot: Snapshot) -> Text? {
  if work.kind == :barrier and snapshot.is_dry(work.from.mix(work.to, 0.5)) {
    "A barrier has to stand in the water."
  } else if snapshot.works.any(standing => work.repeats(standing)) {
    "There's already a {work.kind.name} there."
  } else {
    none
  }
}

// The work that it would build, unless that's refused.
pub fn Gesture.proposal(self, snapshot: Snapshot) -> Work? {
  kind = try @tool.builds
  (from, to) = (onto_map(@from), onto_map(@to))
  length = (to - from).length()
  if length < shortest_drag { return usual_work(kind, to, snapshot) }
  Work { kind, from, to: from.mix(to, min(longest_work / length, 1)) }
}

// A click builds a wall straight out from the beach, or a barrier that lies along it.
fn usual_work(kind: Kind, place: Vec2, snapshot: Snapshot) -> Work {
  shore = snapshot.shore_at(place)
  middle = if place.y < shore.y - 3 { place } else { shore - vec2(0, 9) }
  (from, to) = match kind {
    :wall => (shore + vec2(0, 8), shore - vec2(0, 13))
    :barrier => (middle - vec2(7, 0), middle + vec2(7, 0))
  }

  Work { kind, from: onto_map(from), to: onto_map(to) }
}

// A drag with sand sends a line of trucks.
fn Gesture.tipping_places(self) -> List<Vec2> {
  gaps = ((@to - @from).length() / cells_between_loads).to_int_clamped(0, most_loads - 1)
  List.filled_by(gaps + 1, k => @from.mix(@to, F32(k) / F32(max(gaps, 1))))
}

pub fn onto_map(place: Vec2) -> Vec2 {
  vec2(clamp(place.x, 0, F32(grid.columns)), clamp(place.y, 3, F32(grid.rows)))
}
