// A balloon's readings, the forecaster's adjustments to them, and the high that she's trying.
import json { Json }
import ./mixing { Afternoon, mix, warmest_high }
import ./profile { Degrees, Profile, Temperature }

// Other files can't write `morning`, and nothing here changes it. `unmixed` is the morning with any
// adjustments by hand. The mixed readings are never kept, so one high can't pile up on another.
pub type Sounding {
  pub readonly morning: Profile,
  pub readonly unmixed: Profile,
  pub readonly afternoon_high: Temperature? = none,
}
  claim every method { identical(@morning, old @morning) }
  // A high is only kept if it mixes something, and its layer ends within the readings.
  claim if @afternoon_high is some(high) {
    @unmixed.levels[0].temperature < high <= warmest_high(@unmixed)
  }

// Work that's already saved has the older name.
pub Sounding is Json { unmixed as "adjusted" }

pub fn Sounding.new(readings: Profile) -> Sounding {
  claim identical(result.morning, readings) and identical(result.unmixed, readings)
  claim result.afternoon_high is none

  Sounding { morning: readings, unmixed: readings }
}

pub fn Sounding.high(self) -> Temperature { @afternoon_high else @unmixed.surface().temperature }

// The readings that are shown, and how far up they're mixed.
pub fn Sounding.afternoon(self) -> Afternoon { mix(@unmixed, @high()) }

pub fn Sounding.is_adjusted(self) -> Bool { @unmixed != @morning or @afternoon_high is not none }

// A high that's outside the range stops at its end.
pub fn Sounding.set_high(edit self, high: Degrees) {
  claim identical(@unmixed, old @unmixed)
  claim @high() == max(@unmixed.levels[0].temperature, min(high, warmest_high(@unmixed)))

  (coolest, warmest) = (@unmixed.surface().temperature, warmest_high(@unmixed))
  stopped = min(high, warmest)
  @afternoon_high = if stopped > coolest { stopped } else { none }
}

// Takes the readings that were shown, as she has left them. If she changed any, they're her new
// unmixed readings.
pub fn Sounding.adjust(edit self, shown: Profile) {
  claim if shown == (old self).afternoon().readings {
    identical(self, old self)
  } else {
    @unmixed == shown and @afternoon_high is none
  }

  claim @afternoon().readings == shown

  if shown == @afternoon().readings { return }
  @unmixed = shown
  @afternoon_high = none
}

pub fn Sounding.restore(edit self) {
  claim identical(@unmixed, old @morning)
  claim @afternoon_high is none and @afternoon().readings == @morning

  @unmixed = @morning
  @afternoon_high = none
}

// Trying one high leaves no trace once she tries another, and so neither does trying any number.
pub proof fn highs_never_pile_up(sounding: Sounding, earlier: Degrees, high: Degrees) {
  claim identical(with_high(with_high(sounding, earlier), high), with_high(sounding, high))
  claim if high <= sounding.unmixed.levels[0].temperature {
    identical(with_high(sounding, high).afternoon().readings, sounding.unmixed)
  }
}

fn with_high(take sounding: Sounding, high: Degrees) -> Sounding {
  sounding.set_high(high)
  sounding
}
