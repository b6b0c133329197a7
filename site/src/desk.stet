// The sounding that's open, and the others that the forecaster has worked on.
import json { Json }
import ./profile { Degrees, Profile }
import ./samples { Sample }
import ./sounding { Sounding }

// A sample, or none for the forecaster's own readings.
pub type Day = Sample?

pub type Desk {
  pub readonly day: Day,
  pub readonly sounding: Sounding,
  set_aside: Map<Day, Sounding>,
}
  // A sample's morning is always that sample's readings. Since this is true of every desk, it holds
  // for one that comes back from any depth of undo, from a reload or from another tab.
  claim has_right_morning(@day, @sounding)
  claim every day, sounding in @set_aside { has_right_morning(day, sounding) }
  // Nothing but an import changes any day's morning readings, whether or not that day is open.
  claim every pub method except [open_own] {
    every day: Day { @sounding_of(day)?.morning == old @sounding_of(day)?.morning }
  }

pub Desk is Json

fn has_right_morning(day: Day, sounding: Sounding) -> Bool {
  sample = day else return true
  sounding.morning == sample.readings()
}

pub fn Desk.new() -> Desk {
  Desk {
    day: Sample.loaded_gun,
    sounding: Sounding(Sample.loaded_gun.readings()),
    set_aside: Map(),
  }
}

// What the forecaster would find on opening a day.
pub spec fn Desk.sounding_of(self, day: Day) -> Sounding? {
  if day == @day { return @sounding }
  if @set_aside.get(day) is some(left) { return left }
  Sounding((try day).readings())
}

pub fn Desk.has_own(self) -> Bool {
  claim result == (@sounding_of(none) is not none)

  @day is none or @set_aside.has(none)
}

pub fn Desk.adjust(edit self, shown: Profile) {
  claim @day == old @day and @sounding.afternoon().readings == shown
  claim identical(@set_aside, old @set_aside)

  @sounding.adjust(shown)
}

pub fn Desk.set_high(edit self, high: Degrees) {
  claim @day == old @day and identical(@set_aside, old @set_aside)

  @sounding.set_high(high)
}

pub fn Desk.restore(edit self) {
  claim @day == old @day and identical(@sounding.unmixed, old @sounding.morning)
  claim if @day is some(sample) { @sounding.unmixed == sample.readings() }
  claim @sounding.afternoon_high is none and @sounding.afternoon().readings == @sounding.morning
  claim identical(@set_aside, old @set_aside)

  @sounding.restore()
}

// Opens a day as it was last left. Her own can't be opened until she has imported some.
pub fn Desk.open(edit self, day: Day) {
  // Leaving a day loses none of the work on it.
  claim if @day == old @day {
    @sounding == old @sounding
  } else {
    @set_aside.get(old @day) == old @sounding
  }

  claim if day != old @day and old @set_aside.get(day) is some(left) {
    @day == day and @sounding == left
  }

  claim @day == if day is none and not old @has_own() { old @day } else { day }
  claim every other: Day { @sounding_of(other) == old @sounding_of(other) }

  if day == @day { return }
  if @set_aside.swap_remove(day) is some(left) {
    @switch_to(day, left)
  } else if day is some(sample) {
    @switch_to(day, Sounding(sample.readings()))
  }
}

pub fn Desk.open_own(edit self, readings: Profile) {
  claim @day is none and identical(@sounding.morning, readings)
  claim identical(@sounding.unmixed, readings) and @sounding.afternoon_high is none
  claim every sample: Sample { @sounding_of(sample) == old @sounding_of(sample) }

  _ = @set_aside.swap_remove(none)
  @switch_to(none, Sounding(readings))
}

fn Desk.switch_to(edit self, day: Day, take sounding: Sounding) {
  proved require has_right_morning(day, sounding)

  if day != @day { @set_aside[@day] = @sounding }
  @day = day
  @sounding = sounding
}
