// The sounding that's open, and the others that the forecaster has worked on.
import json { Json }
import ./profile { Profile }
import ./samples { Sample }
import ./sounding { Sounding }

// A sample, or none for the forecaster's own readings.
pub type Day = Sample?

pub type Desk { pub readonly day: Day, pub sounding: Sounding, set_aside: Map<Day, Sounding> }
pub Desk is Json

pub fn Desk.new() -> Desk {
  Desk {
    day: Sample.loaded_gun,
    sounding: Sounding(Sample.loaded_gun.readings()),
    set_aside: Map(),
  }
}

pub fn Desk.has_own(self) -> Bool { @day is none or @set_aside.has(none) }

// Opens a day as it was last left. Her own can't be opened until she has imported some.
pub fn Desk.open(edit self, day: Day) {
  // Leaving a day loses none of the work on it.
  claim if @day == old @day {
    @sounding == old @sounding
  } else {
    @set_aside.get(old @day) == old @sounding
  }

  claim if day != old @day and old @set_aside.get(day) is some(left) {
    @day == day and @sounding == left
  }

  if day == @day { return }
  if @set_aside.swap_remove(day) is some(left) {
    @switch_to(day, left)
  } else if day is some(sample) {
    @switch_to(day, Sounding(sample.readings()))
  }
}

pub fn Desk.open_own(edit self, readings: Profile) {
  claim @day is none and identical(@sounding.morning, readings)

  _ = @set_aside.swap_remove(none)
  @switch_to(none, Sounding(readings))
}

fn Desk.switch_to(edit self, day: Day, take sounding: Sounding) {
  if day != @day { @set_aside[@day] = @sounding }
  @day = day
  @sounding = sounding
}
