// The viewer's tools, and what a click or a drag with one would build.
import shading { Vec2, clamp, vec2 }
import ./engine { Snapshot }
import ./rules/grid
import ./rules/works { Kind, Work }

const shortest_drag = 3
const longest_work = 45

pub table Tool | label: Str  | builds: Kind? | hint: Str {
  wall         | "Rock wall" | :wall         | "Click the shore to build a wall, or drag to draw one. It stops sand and waves."
  barrier      | "Barrier"   | :barrier      | "Click or drag in the sea. A barrier calms the waves, and sand settles behind it."
  remove       | "Remove"    | none          | "Click a wall or a barrier to take it away."
}

// A click is a gesture that ends where it began.
pub data Gesture { tool: Tool, from: Vec2, to: Vec2 }

pub fn Gesture.proposal(self, coast: Snapshot) -> Work? {
  kind = try @tool.builds
  (from, to) = (onto_map(@from), onto_map(@to))
  length = (to - from).length()
  if length < shortest_drag { return usual_work(kind, to, coast) }
  Work { kind, from, to: from.mix(to, min(longest_work / length, 1)) }
}

// A click builds a wall straight out from the beach, or a barrier that lies along it.
fn usual_work(kind: Kind, place: Vec2, coast: Snapshot) -> Work {
  shore = coast.shore_at(place.x)
  middle = if place.y < shore.y - 3 { place } else { shore - vec2(0, 9) }
  (from, to) = match kind {
    :wall => (shore + vec2(0, 8), shore - vec2(0, 13))
    :barrier => (middle - vec2(7, 0), middle + vec2(7, 0))
  }

  Work { kind, from: onto_map(from), to: onto_map(to) }
}

pub fn onto_map(place: Vec2) -> Vec2 {
  vec2(clamp(place.x, 0, F32(grid.columns)), clamp(place.y, 3, F32(grid.rows)))
}
