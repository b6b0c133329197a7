// Every change that the page can make to the desk.
import extra/undo
import ./desk { Day, Desk }
import ./mixing { warmest_high }
import ./profile { Degrees, Profile, Shift }
import ./sounding { Sounding }

pub type History = undo.History<Desk>

// A drag, a stroke, a surface slider, an arrow key, a table entry and a shift all end as an
// `adjust`.
pub type Change =
  | adjust(Profile)
  | set_high(Degrees)
  | restore
  | open(Day)
  | open_own(Profile)
  | undo
  | redo

// What a drag or a slide would do if she let go now.
pub type Draft = Change where it is :adjust(_) | :set_high(_)

pub fn Change.apply(self, edit desk: Desk, edit history: History) {
  require history.max_steps > 0

  // No adjustment, high, restoring or change of day alters any day's morning.
  claim if self is not :open_own(_) | :undo | :redo {
    every day: Day {
      desk.sounding_of(day)?.morning == old desk.sounding_of(day)?.morning
    }
  }

  // Work on one day never costs her the work on another.
  claim every day: Day {
    desk.sounding_of(day) == old desk.sounding_of(day) or match self {
      :adjust(_) | :set_high(_) | :restore => day == old desk.day
      :open_own(_) => day is none
      :open(_) => false
      :undo | :redo => true
    }
  }

  // All that each kind of change does to the open day.
  claim match self {
    // An adjustment gives her new unmixed readings, unless it changes none of those that are shown.
    :adjust(shown) => desk.day == old desk.day
      and desk.sounding.afternoon().readings == shown
      and if shown == old desk.sounding.afternoon().readings {
        desk.sounding == old desk.sounding
      } else {
        desk.sounding.unmixed == shown and desk.sounding.afternoon_high is none
      }

    // A high leaves the unmixed readings alone, and is taken as far as its range allows.
    :set_high(high) => {
      unmixed = old desk.sounding.unmixed
      desk.day == old desk.day
        and desk.sounding.unmixed == unmixed
        and desk.sounding.high()
          == max(unmixed.levels[0].temperature, min(high, warmest_high(unmixed)))
    }

    :restore => desk.day == old desk.day and is_morning(desk.sounding, old desk.sounding.morning)
    :open_own(readings) => desk.day is none and is_morning(desk.sounding, readings)
    :open(day) => if old desk.sounding_of(day) is some(left) {
      desk.day == day and desk.sounding == left
    }
    :undo => identical(desk, undone(old desk, old history))
    :redo => identical(desk, redone(old desk, old history))
  }

  // Undo brings back the whole desk from before a change, and redo the one from before an undo.
  claim if desk != old desk {
    identical(if self is :undo { redone(desk, history) } else { undone(desk, history) }, old desk)
  }

  match self {
    :adjust(shown) => history.change(edit desk, it => it.adjust(shown))
    :set_high(high) => history.change(edit desk, it => it.set_high(high))
    :restore => history.change(edit desk, it => it.restore())
    :open(day) => history.change(edit desk, it => it.open(day))
    :open_own(readings) => history.change(edit desk, it => it.open_own(readings))
    :undo => history.undo(edit desk)
    :redo => history.redo(edit desk)
  }
}

// Whether a day has this morning, and shows it with nothing adjusted or mixed.
spec fn is_morning(sounding: Sounding, morning: Profile) -> Bool {
  sounding.morning == morning
    and sounding.unmixed == morning
    and sounding.afternoon().readings == morning
}

// The open day as it would be after this change.
pub fn Change.preview(self, take desk: Desk) -> Sounding {
  var history = History.new()
  @apply(edit desk, edit history)
  desk.sounding
}

// One undo takes back one press of Lift or Sink, mixing and all, whatever came before it.
pub proof fn undo_takes_back_a_shift(desk: Desk, history: History, shift: Shift) {
  require history.max_steps > 0 and desk.sounding.afternoon().readings.can_shift(shift)
  claim identical(shifted_and_undone(desk, history, shift), desk)
}

fn shifted_and_undone(take desk: Desk, take history: History, shift: Shift) -> Desk {
  require history.max_steps > 0

  Change.adjust(desk.sounding.afternoon().readings.shifted(shift)).apply(edit desk, edit history)
  Change.undo.apply(edit desk, edit history)
  desk
}

fn undone(take desk: Desk, take history: History) -> Desk {
  history.undo(edit desk)
  desk
}

fn redone(take desk: Desk, take history: History) -> Desk {
  history.redo(edit desk)
  desk
}
