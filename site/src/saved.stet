// Her work as it's saved, and the only ways to change it. A drag or a slide isn't in it until she
// lets go, so the page draws from shown.stet.
import ./change { Change, Draft, History }
import ./desk { Day }
import ./preview
import ./profile { Degrees, Profile }
import ./roster { LevelId, Roster }
import ./slot

pub var history = History.new(max_steps: 200)

pub live desk = slot.desk
pub live sounding = @desk.sounding
pub live readings = @sounding.afternoon().readings

// Which of those readings' levels is which. It has to follow each change in turn.
pub var roster = Roster(@sounding)

fn make(change: Change) {
  preview.abandon()

  // After a missed save, the change was meant for an older desk, and perhaps for another day.
  if slot.catch_up() { return }
  var edited = copy @desk
  change.apply(edit edited, edit @history)
  slot.write(edited)
  @roster = @roster.following(@sounding)
}

// Another tab has changed the desk, and a draft or an undo from before that would erase its work.
pub fn start_over() {
  preview.abandon()
  @history.clear()
  @roster = @roster.following(@sounding)
}

pub fn step_back() { make(:undo) }

pub fn step_forward() { make(:redo) }

pub fn adjust(make_change: fn(edit Profile)) {
  var edited = @readings
  make_change(edit edited)
  make(:adjust(edited))
}

// Gives `make_change` the level's present index. If the level has gone, this changes nothing.
pub fn adjust_level(id: LevelId, make_change: fn(edit Profile, Size)) {
  index = @roster.ids.find(id) else return
  adjust(it => make_change(edit it, index))
}

pub fn keep(draft: Draft) { make(draft) }

pub fn set_high(high: Degrees) { make(:set_high(high)) }

pub fn open(day: Day) { make(:open(day)) }

pub fn open_own(readings: Profile) { make(:open_own(readings)) }

pub fn restore() { make(:restore) }
