// A drag on the chart, from the press until the pointer is lifted.
import ./frame { Frame, Point }
import ./handle { Handle, handle_near }
import ./profile { Profile }

// Two dots that are this many pixels apart look like one.
const overlap = 4.0

// When a level's dots overlap, the first move says which was meant.
type Hold = handle(Handle) | either_dot(index: Size)

pub type Gesture {
  hold: Hold,
  frame: Frame,
  press: Point,
  before: Profile,
  pub readonly draft: Profile,
}

// Returns none if there's nothing to drag there.
pub fn Gesture.begin(press: Point, profile: Profile, frame: Frame) -> Gesture? {
  hold = try hold_at(press, profile, frame)
  Gesture { hold, frame, press, before: profile, draft: profile }
}

fn hold_at(press: Point, profile: Profile, frame: Frame) -> Hold? {
  handle = try handle_near(press, profile, frame)
  level = profile.levels[handle.index()]
  gap = frame.point_of(level, :temperature).distance_to(frame.point_of(level, :dew_point))
  if handle is :dot(index, _) and gap < overlap { :either_dot(index) } else { :handle(handle) }
}

pub fn Gesture.handle(self) -> Handle? {
  if @hold is :handle(handle) { handle } else { none }
}

pub fn Gesture.move_to(edit self, pointer: Point) {
  if @hold is :either_dot(index) and (pointer.x - @press.x).abs() >= overlap {
    @hold = :handle(:dot(index, if pointer.x > @press.x { :temperature } else { :dew_point }))
  }

  if @hold is :handle(handle) { @drag(handle, pointer) }
}

// Each move starts again from the profile as it was, so a dew point that the temperature pushed
// aside springs back. A handle moves as far as the pointer has, and doesn't jump to it.
fn Gesture.drag(edit self, handle: Handle, pointer: Point) {
  start = handle.point(@before, @frame)
  (dx, dy) = (pointer.x - @press.x, pointer.y - @press.y)
  @draft = @before
  match handle {
    :dot(index, curve) => if dx != 0.0 {
      @draft.set(index, curve, @frame.temperature_at(start.x + dx, @before.levels[index].height))
    }
    :grip(index) => if dy != 0.0 { @draft.move(index, @frame.height_at(start.y + dy)) }
  }
}
