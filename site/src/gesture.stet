// A drag on the chart, from the press until the pointer is lifted.
import ./frame { Frame, Point }
import ./handle { Handle }
import ./profile { Curve, Profile }
import ./roster { LevelId, Roster }

// Two dots that are this many pixels apart look like one.
const overlap = 4.0

// A pencil stroke that starts this many pixels from a level starts on it.
const snap = 8.0

// A tool with a pencil redraws that curve, and the other moves one handle.
pub table Tool     | label: Str         | pencil: Curve? {
  move             | "Move dots"        | none
  draw_temperature | "Draw temperature" | :temperature
  draw_dew_point   | "Draw dew point"   | :dew_point
}

type Hold =
  | handle(Handle)
  // When a level's dots overlap, the first move says which was meant.
  | either_dot(LevelId)
  | pencil(curve: Curve, tip: Point)

pub type Gesture {
  hold: Hold,
  frame: Frame,
  press: Point,
  before: Roster,
  pub readonly draft: Profile,
}

// Returns none if there's nothing to drag there, or the pressed handle's level has gone.
pub fn Gesture.begin(
  tool: Tool,
  press: Point,
  pressed: Handle?,
  roster: Roster,
  frame: Frame,
) -> Gesture? {
  hold: Hold = if tool.pencil is some(curve) {
    :pencil(curve, snap_to_level(press, roster.readings, frame))
  } else {
    try hold_of(try pressed, roster, frame)
  }

  Gesture { hold, frame, press, before: roster, draft: roster.readings }
}

fn snap_to_level(press: Point, profile: Profile, frame: Frame) -> Point {
  nearest = profile.levels.map(level => frame.y(level.height)).min_by(y => (y - press.y).abs())
  if nearest is some(y) and (y - press.y).abs() <= snap { Point { ..press, y } } else { press }
}

fn hold_of(handle: Handle, roster: Roster, frame: Frame) -> Hold? {
  level = roster.readings.levels[try roster.ids.find(handle.level_id)]
  gap = frame.point_of(level, :temperature).distance_to(frame.point_of(level, :dew_point))
  if handle.part is :dot(_) and gap < overlap {
    :either_dot(handle.level_id)
  } else {
    :handle(handle)
  }
}

pub fn Gesture.handle(self) -> Handle? {
  if @hold is :handle(handle) { handle } else { none }
}

pub fn Gesture.move_to(edit self, pointer: Point) {
  if @hold is :either_dot(level_id) and (pointer.x - @press.x).abs() >= overlap {
    curve: Curve = if pointer.x > @press.x { :temperature } else { :dew_point }
    @hold = :handle(Handle { level_id, part: :dot(curve) })
  }

  match copy @hold {
    :handle(handle) => @drag(handle, pointer)
    :either_dot(_) => {}
    :pencil(curve, tip) => @draw(curve, tip, pointer)
  }
}

// Each level that the stroke crosses takes the temperature at the crossing.
fn Gesture.draw(edit self, curve: Curve, from: Point, to: Point) {
  for index, level in copy @before.readings.levels {
    y = @frame.y(level.height)
    if not (min(from.y, to.y) <= y <= max(from.y, to.y)) { continue }
    share = if from.y == to.y { 1.0 } else { (y - from.y) / (to.y - from.y) }
    @draft.set(index, curve, @frame.temperature_at(from.x + share * (to.x - from.x), level.height))

    // A dew point that was pushed aside earlier in the stroke springs back.
    if curve == :temperature { @draft.set(index, :dew_point, level.dew_point) }
  }

  @hold = :pencil(curve, to)
}

// Each move starts again from the profile as it was, so a dew point that the temperature pushed
// aside springs back. A handle moves as far as the pointer has, and doesn't jump to it.
fn Gesture.drag(edit self, handle: Handle, pointer: Point) {
  index = @before.ids.find(handle.level_id) else panic("the drag began on one of these levels")
  level = @before.readings.levels[index]
  start = handle.part.point(level, @frame)
  (dx, dy) = (pointer.x - @press.x, pointer.y - @press.y)
  @draft = @before.readings

  // The chart's margin, or a height's rounding, could otherwise move a handle the wrong way.
  match handle.part {
    :dot(curve) => if dx != 0.0 {
      (was, found) = (level.value(curve), @frame.temperature_at(start.x + dx, level.height))
      @draft.set(index, curve, if dx > 0.0 { max(was, found) } else { min(was, found) })
    }
    :grip => if dy != 0.0 {
      (was, found) = (level.height, @frame.height_at(start.y + dy))
      @draft.move(index, if dy < 0.0 { max(was, found) } else { min(was, found) })
    }
  }
}
