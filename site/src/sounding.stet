// A balloon's readings, the forecaster's adjusted copy of them, and the high that she's trying.
import json { Json }
import ./mixing { Afternoon, mix, warmest_high }
import ./profile { Degrees, Profile, Temperature }

// Other files can't write `morning`, and nothing here changes it. `adjusted` has the unmixed
// readings. The mixed ones are never kept, so one high can't pile up on another.
pub type Sounding {
  pub readonly morning: Profile,
  pub readonly adjusted: Profile,
  pub readonly afternoon_high: Temperature? = none,
}
  claim every method { identical(@morning, old @morning) }
  // A high is only kept if it mixes something, and its layer ends within the readings.
  claim if @afternoon_high is some(high) {
    @adjusted.levels[0].temperature < high <= warmest_high(@adjusted)
  }

pub Sounding is Json

pub fn Sounding.new(readings: Profile) -> Sounding {
  claim identical(result.morning, readings) and identical(result.adjusted, readings)
  claim result.afternoon_high is none

  Sounding { morning: readings, adjusted: readings }
}

pub fn Sounding.high(self) -> Temperature { @afternoon_high else @adjusted.surface().temperature }

// The readings that are shown, and how far up they're mixed.
pub fn Sounding.afternoon(self) -> Afternoon { mix(@adjusted, @high()) }

pub fn Sounding.is_adjusted(self) -> Bool { @adjusted != @morning or @afternoon_high is not none }

// A high that's outside the range stops at its end.
pub fn Sounding.set_high(edit self, high: Degrees) {
  claim identical(@adjusted, old @adjusted)
  claim @high() == max(@adjusted.levels[0].temperature, min(high, warmest_high(@adjusted)))

  (coolest, warmest) = (@adjusted.surface().temperature, warmest_high(@adjusted))
  stopped = min(high, warmest)
  @afternoon_high = if stopped > coolest { stopped } else { none }
}

// Takes the readings that were shown, as she has left them. If she changed any, they're her new
// unmixed readings.
pub fn Sounding.adjust(edit self, readings: Profile) {
  claim if readings == (old self).afternoon().readings {
    identical(self, old self)
  } else {
    @adjusted == readings and @afternoon_high is none
  }

  claim @afternoon().readings == readings

  if readings == @afternoon().readings { return }
  @adjusted = readings
  @afternoon_high = none
}

pub fn Sounding.restore(edit self) {
  claim identical(@adjusted, old @morning) and identical(@morning, old @morning)
  claim @afternoon_high is none and @afternoon().readings == @morning

  @adjusted = @morning
  @afternoon_high = none
}

// Trying one high leaves no trace once she tries another, and so neither does trying any number.
pub proof fn highs_never_pile_up(sounding: Sounding, earlier: Degrees, high: Degrees) {
  claim identical(with_high(with_high(sounding, earlier), high), with_high(sounding, high))
  claim if high <= sounding.adjusted.levels[0].temperature {
    identical(with_high(sounding, high).afternoon().readings, sounding.adjusted)
  }
}

fn with_high(take sounding: Sounding, high: Degrees) -> Sounding {
  sounding.set_high(high)
  sounding
}
