// What the page knows, and the only ways to change it.
import storage
import widgets/toasts
import ./breakthrough
import ./change { Change, Draft, History }
import ./desk { Day, Desk }
import ./forecast { Forecast }
import ./preview
import ./profile { Degrees, Profile }
import ./roster { LevelId, Roster }

live saved = storage.slot("desk", Desk(), on.outside_change: follow_other_tab())

pub var history = History.new(max_steps: 200)

// The fields start over when this changes, since their typing was meant for other readings.
pub var outside_changes = 0

pub live desk = @saved.value
pub live is_saved_work_unreadable = @saved.is_unreadable
pub live sounding = @desk.sounding
pub live kept_readings = @sounding.afternoon().readings

// Which of the desk's levels is which. It has to follow each change in turn.
pub var kept_roster = Roster(@sounding)

// The open day as it would be if she let go now.
pub live previewed = if preview.draft is some(draft) { draft.preview(@desk) } else { @sounding }
pub live afternoon = @previewed.afternoon()
pub live profile = @afternoon.readings
pub live roster = @kept_roster.following(@previewed)
pub live forecast = Forecast(@profile)

// Trying a high leaves these readings as they are, so it doesn't repeat the search.
pub live unmixed = @previewed.unmixed
pub live high_needed = breakthrough.high_needed(@unmixed)

// The chart makes room for a high as it slides. It holds still for any other drag, which is
// measured against it.
pub live framed_readings = if preview.draft is some(:set_high(_)) {
  @profile
} else {
  @kept_readings
}

// Undo would otherwise erase the other tab's work.
fn follow_other_tab() {
  preview.abandon()
  @history.clear()
  @kept_roster = @kept_roster.following(@sounding)
  @outside_changes += 1
}

// A tab that's frozen isn't told of another's saves. Returns true if it had missed one.
fn catch_up() -> Bool {
  (seen, was_warned) = (copy @desk, @saved.is_unreadable)
  @saved.read_again()
  if @saved.is_unreadable { return not was_warned }
  if @desk == seen { return false }
  toasts.show("Another tab had newer work, which is shown now. Your last change wasn't made.")
  true
}

fn make(change: Change) {
  preview.abandon()

  // After a missed save, the change was meant for an older desk, and perhaps for another day.
  if catch_up() { return }
  var edited = copy @desk
  change.apply(edit edited, edit @history)
  @saved.set(edited)
  @kept_roster = @kept_roster.following(@sounding)
}

pub fn step_back() { make(:undo) }

pub fn step_forward() { make(:redo) }

pub fn adjust(make_change: fn(edit Profile)) {
  var adjusted = @kept_readings
  make_change(edit adjusted)
  make(:adjust(adjusted))
}

// Gives `make_change` the level's present index. If the level has gone, this changes nothing.
pub fn adjust_level(id: LevelId, make_change: fn(edit Profile, Size)) {
  index = @kept_roster.ids.find(id) else return
  adjust(it => make_change(edit it, index))
}

pub fn keep(draft: Draft) { make(draft) }

pub fn set_high(high: Degrees) { make(:set_high(high)) }

pub fn open(day: Day) { make(:open(day)) }

pub fn open_own(readings: Profile) { make(:open_own(readings)) }

pub fn restore() { make(:restore) }
