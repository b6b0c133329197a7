// The things on the chart that can be dragged.
import ./frame { Frame, Point }
import ./profile { Curve, Profile }
import ./roster { Roster }

// A press this many pixels from a handle still takes it.
const reach = 22.0

// Each level has a dot on each curve, and an inner level has a grip for its height.
pub type Handle = dot(index: Size, curve: Curve) | grip(index: Size)

pub fn Handle.index(self) -> Size {
  match self {
    :dot(index, _) | :grip(index) => index
  }
}

// The same handle of the same level after the readings have changed, unless that level has gone.
pub fn Handle.carried(self, from: Roster, to: Roster) -> Handle? {
  index = try to.ids.find(from.ids[@index()])
  match self {
    :dot(_, curve) => :dot(index, curve)
    :grip(_) => :grip(index)
  }
}

pub fn handles_of(profile: Profile) -> List<Handle> {
  var handles = List<Handle>()
  for index in 0..profile.levels.size {
    for curve in Curve.all { handles.push(:dot(index, curve)) }
    if profile.is_inner(index) { handles.push(:grip(index)) }
  }

  handles
}

pub fn Handle.point(self, profile: Profile, frame: Frame) -> Point {
  level = profile.levels[@index()]
  match self {
    :dot(_, curve) => frame.point_of(level, curve)
    :grip(_) => Point { x: frame.right() + 13.0, y: frame.y(level.height) }
  }
}

// Handles can overlap, so a press takes the nearest and not the one that's drawn on top.
pub fn handle_near(press: Point, profile: Profile, frame: Frame) -> Handle? {
  nearest = try handles_of(profile).min_by(it => it.point(profile, frame).distance_to(press))
  if nearest.point(profile, frame).distance_to(press) <= reach { nearest } else { none }
}
