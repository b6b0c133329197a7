// A balloon's readings, and the forecaster's adjusted copy of them.
import json { Json }
import ./profile { Profile }

// Other files can't write `morning`, and nothing here changes it.
pub type Sounding { pub readonly morning: Profile, pub adjusted: Profile }
  claim every method { identical(@morning, old @morning) }

pub Sounding is Json

pub fn Sounding.new(readings: Profile) -> Sounding {
  claim identical(result.morning, readings) and identical(result.adjusted, readings)

  Sounding { morning: readings, adjusted: readings }
}

pub fn Sounding.is_adjusted(self) -> Bool { @adjusted != @morning }

pub fn Sounding.restore(edit self) {
  claim identical(@adjusted, old @morning) and identical(@morning, old @morning)

  @adjusted = @morning
}
