// The things on the chart that can be dragged.
import ./frame { Frame, Point }
import ./profile { Curve, Level, Profile, nearest_temperature, to_float }
import ./roster { LevelId, Roster }

// A press this many pixels from a handle still takes it.
const reach = 22.0

pub type Part = dot(Curve) | grip

// Like a row of the table, a handle stays with its level as others come and go.
pub data Handle { level_id: LevelId, part: Part }

// Each level has a dot on each curve, and an inner level has a grip for its height.
pub fn parts_of(profile: Profile, index: Size) -> List<Part> {
  dots = Curve.all.map(curve => Part.dot(curve))
  if profile.is_inner(index) { dots + [:grip] } else { dots }
}

pub fn Part.point(self, level: Level, frame: Frame) -> Point {
  match self {
    :dot(curve) => frame.point_of(level, curve)
    :grip => Point { x: frame.right() + 13.0, y: frame.y(level.height) }
  }
}

// A step is a tenth of a degree, or ten meters.
pub fn Part.nudge(self, edit profile: Profile, index: Size, steps: Int) {
  level = profile.levels[index]
  match self {
    :dot(curve) => profile.set(
      index,
      curve,
      nearest_temperature(to_float(level.value(curve)) + F64(steps) / 10.0),
    )
    :grip => profile.move(index, level.height + steps * 10)
  }
}

// Handles can overlap, so a press takes the nearest and not the one that's drawn on top.
pub fn handle_near(press: Point, roster: Roster, frame: Frame) -> Handle? {
  var distances = List<(Handle, F64)>()
  for index, level_id in roster.ids {
    for part in parts_of(roster.readings, index) {
      point = part.point(roster.readings.levels[index], frame)
      distances.push((Handle { level_id, part }, point.distance_to(press)))
    }
  }

  (nearest, distance) = try distances.min_by(it => it.1)
  if distance <= reach { nearest } else { none }
}
