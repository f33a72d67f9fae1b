// A load that falls on the very place that was pointed at.
pub fn target_at(place: Vec2) -> Target { Target { spot: place, aim: place } }
