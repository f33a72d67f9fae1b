// The viewer's tools, and what a click or a drag with one would build.
import shading { Vec2, clamp, vec2 }
import ./engine { Snapshot }
import ./rules/grid
import ./rules/pile { Color }
import ./rules/works { Kind, Work }

const shortest_drag = 3
const longest_work = 45
const cells_between_loads = 4
const most_loads = 12

pub table Tool | label: Str    | builds: Kind? | tips: Color? {
  wall         | "Rock wall"   | :wall         | none
  barrier      | "Barrier"     | :barrier      | none
  pink         | "Pink sand"   | none          | :pink
  violet       | "Violet sand" | none          | :violet
  orange       | "Orange sand" | none          | :orange
  remove       | "Remove"      | none          | none
}

pub table hint(tool: Tool) -> Str {
  :wall    => "Click the shore to build a wall, or drag to draw one. It stops sand and waves."
  :barrier => "Click or drag in the sea. A barrier calms the waves, and sand settles behind it."
  :remove  => "Click a wall or a barrier to take it away."
  else     => "Click or drag along the shore to send trucks, and watch where their sand goes."
}

// A click is a gesture that ends where it began.
pub data Gesture { tool: Tool, from: Vec2, to: Vec2 }

pub fn Gesture.proposal(self, snapshot: Snapshot) -> Work? {
  kind = try @tool.builds
  (from, to) = (onto_map(@from), onto_map(@to))
  length = (to - from).length()
  if length < shortest_drag { return usual_work(kind, to, snapshot) }
  Work { kind, from, to: from.mix(to, min(longest_work / length, 1)) }
}

// A click builds a wall straight out from the beach, or a barrier that lies along it.
fn usual_work(kind: Kind, place: Vec2, snapshot: Snapshot) -> Work {
  shore = snapshot.shore_at(place)
  middle = if place.y < shore.y - 3 { place } else { shore - vec2(0, 9) }
  (from, to) = match kind {
    :wall => (shore + vec2(0, 8), shore - vec2(0, 13))
    :barrier => (middle - vec2(7, 0), middle + vec2(7, 0))
  }

  Work { kind, from: onto_map(from), to: onto_map(to) }
}

// A drag with sand sends a line of trucks.
pub fn Gesture.tipping_places(self) -> List<Vec2> {
  gaps = ((@to - @from).length() / cells_between_loads).to_int_clamped(0, most_loads - 1)
  List.filled_by(gaps + 1, k => @from.mix(@to, F32(k) / F32(max(gaps, 1))))
}

pub fn onto_map(place: Vec2) -> Vec2 {
  vec2(clamp(place.x, 0, F32(grid.columns)), clamp(place.y, 3, F32(grid.rows)))
}
