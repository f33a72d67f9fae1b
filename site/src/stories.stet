// The ways that a coast can begin. Each is a few gestures that the viewer could have made.
import shading { vec2 }
import ./tools { Gesture, Tool }

pub table Story | label: Str {
  untouched     | "An untouched coast"
  first_wall    | "Upton builds a wall"
  wall_war      | "Three towns build walls"
  barriers      | "Middlewick tries barriers"
  shared_sand   | "Sand instead of stone"
}

pub fn Story.gestures(self) -> List<Gesture> {
  match self {
    :untouched => []
    :first_wall => [wall_at(42, 18)]
    :wall_war => [wall_at(42, 22), wall_at(84, 20), wall_at(120, 24)]
    :barriers => [
      along(:barrier, 44, 53, 28), along(:barrier, 61, 70, 27), along(:barrier, 78, 87, 27),
    ]
    :shared_sand => [
      along(:pink, 12, 32, 36), along(:orange, 56, 72, 34), along(:violet, 104, 124, 38),
    ]
  }
}

fn wall_at(x: F32, tip: F32) -> Gesture {
  Gesture { tool: :wall, from: vec2(x, 51), to: vec2(x, tip) }
}

fn along(tool: Tool, west: F32, east: F32, y: F32) -> Gesture {
  Gesture { tool, from: vec2(west, y), to: vec2(east, y) }
}
