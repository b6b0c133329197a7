// The desk's place in the browser's storage, which every tab shares.
import storage
import widgets/toasts
import ./desk { Desk }
import ./saved

live stored = storage.slot("desk", Desk(), on.outside_change: follow_other_tab())

// The fields start over when this changes, since their typing was meant for other readings.
pub var outside_changes = 0

pub live desk = @stored.value
pub live is_unreadable = @stored.is_unreadable

pub fn write(edited: Desk) { @stored.set(edited) }

fn follow_other_tab() {
  saved.start_over()
  @outside_changes += 1
}

// A tab that's frozen isn't told of another's saves. Returns true if it had missed one.
pub fn catch_up() -> Bool {
  (seen, was_warned) = (copy @desk, @is_unreadable)
  @stored.read_again()
  if @is_unreadable { return not was_warned }
  if @desk == seen { return false }
  toasts.show("Another tab had newer work, which is shown now. Your last change wasn't made.")
  true
}
