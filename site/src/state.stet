// What the page knows, and the only ways to change it.
import storage
import widgets/toasts
import ./breakthrough
import ./change { Change, History }
import ./desk { Day, Desk }
import ./forecast { Forecast }
import ./frame { Frame, Point }
import ./gesture { Gesture, Tool }
import ./handle { Handle }
import ./profile { Curve, Degrees, Profile, Temperature }
import ./roster { LevelId, Roster }

data Drag { pointer_id: Int, gesture: Gesture }

// The browser goes on moving a slider whose drag was abandoned, until it's let go.
type SliderHold = free | held | abandoned

live saved = storage.slot("desk", Desk(), on.outside_change: follow_other_tab())

pub var history = History.new(max_steps: 200)
pub var tool = Tool.move

// The fields start over when this changes, since their typing was meant for other readings.
pub var outside_changes = 0

// A drag on the chart or of a slider is previewed as it goes, and only reaches the desk when it
// ends. So one that's interrupted changes nothing.
var drag: Drag? = none
var slider_draft: Change? = none
var slider_hold = SliderHold.free

pub live desk = @saved.value
pub live is_saved_work_unreadable = @saved.is_unreadable
pub live sounding = @desk.sounding
live kept_readings = @sounding.afternoon().readings
live draft: Change? = if @drag is some(drag) { :adjust(drag.gesture.draft) } else { @slider_draft }

// Which of the desk's levels is which. It has to follow each change in turn.
var kept_roster = Roster(@sounding)

// The open day as it would be if she let go now.
pub live preview = if @draft is some(draft) { draft.preview(@desk) } else { @sounding }
pub live afternoon = @preview.afternoon()
pub live profile = @afternoon.readings
pub live roster = @kept_roster.following(@preview)
pub live forecast = Forecast(@profile)

// Trying a high leaves these readings as they are, so it doesn't repeat the search.
pub live unmixed = @preview.unmixed
pub live high_needed = breakthrough.high_needed(@unmixed)

pub live held: Handle? = @drag?.gesture.handle()

// The chart makes room for a high as it slides. It holds still for any other drag, which is
// measured against it.
pub live framed_readings = if @draft is some(:set_high(_)) { @profile } else { @kept_readings }

// Undo would otherwise erase the other tab's work.
fn follow_other_tab() {
  drop_preview()
  @history.clear()
  @kept_roster = @kept_roster.following(@sounding)
  @outside_changes += 1
}

// A tab that's frozen isn't told of another's saves. Returns true if it had missed one.
fn catch_up() -> Bool {
  (seen, was_warned) = (copy @desk, @saved.is_unreadable)
  @saved.read_again()
  if @saved.is_unreadable { return not was_warned }
  if @desk == seen { return false }
  toasts.show("Another tab had newer work, which is shown now. Your last change wasn't made.")
  true
}

fn make(change: Change) {
  drop_preview()

  // After a missed save, the change was meant for an older desk, and perhaps for another day.
  if catch_up() { return }
  var edited = copy @desk
  change.apply(edit edited, edit @history)
  @saved.set(edited)
  @kept_roster = @kept_roster.following(@sounding)
}

pub fn step_back() { make(:undo) }

pub fn step_forward() { make(:redo) }

pub fn adjust(make_change: fn(edit Profile)) {
  var adjusted = @kept_readings
  make_change(edit adjusted)
  make(:adjust(adjusted))
}

// Gives `make_change` the level's present index. If the level has gone, this changes nothing.
pub fn adjust_level(id: LevelId, make_change: fn(edit Profile, Size)) {
  index = @kept_roster.ids.find(id) else return
  adjust(it => make_change(edit it, index))
}

pub fn set_high(high: Degrees) { make(:set_high(high)) }

pub fn open(day: Day) { make(:open(day)) }

pub fn open_own(readings: Profile) { make(:open_own(readings)) }

pub fn restore() { make(:restore) }

pub fn choose_tool(chosen: Tool) { @tool = chosen }

pub fn begin_drag(pointer_id: Int, press: Point, pressed: Handle?, frame: Frame) {
  // A second finger leaves the first one's drag alone.
  if @drag is some(drag) and drag.pointer_id != pointer_id { return }
  @drag = Gesture.begin(@tool, press, pressed, @kept_roster, frame)
    .map(gesture => Drag { pointer_id, gesture })
}

pub fn continue_drag(pointer_id: Int, pointer: Point) {
  if edit @drag is some(drag) and drag.pointer_id == pointer_id { drag.gesture.move_to(pointer) }
}

pub fn finish_drag(pointer_id: Int) {
  if @drag?.pointer_id == pointer_id { keep_preview() }
}

pub fn cancel_drag(pointer_id: Int) {
  if @drag?.pointer_id == pointer_id { @drag = none }
}

pub fn hold_slider() { @slider_hold = :held }

pub fn release_slider() { @slider_hold = :free }

pub fn cancel_slide() {
  release_slider()
  @slider_draft = none
}

pub fn slide_surface(curve: Curve, value: Temperature) {
  if @slider_hold == :abandoned { return }
  var adjusted = @kept_readings
  adjusted.set(0, curve, value)
  @slider_draft = :adjust(adjusted)
}

pub fn slide_high(high: Temperature) {
  if @slider_hold != :abandoned { @slider_draft = :set_high(high) }
}

pub fn keep_preview() {
  if @draft is some(change) { make(change) }
}

pub fn drop_preview() {
  @drag = none
  @slider_draft = none
  if @slider_hold == :held { @slider_hold = :abandoned }
}
