// Lifts a parcel of surface air through a profile, without letting it mix with its surroundings.
import ./air
import ./profile { Height, Level, Profile, to_float }

const longest_step = 100

// The parcel at one height. `temperature` is its own, and `surroundings` is that of the air there.
pub data Parcel {
  height: Height,
  pressure: F64,
  temperature: F64,
  surroundings: F64,
  is_saturated: Bool,
}

pub fn Parcel.is_buoyant(self) -> Bool { @temperature > @surroundings }

// How much warmer the parcel is than its surroundings.
pub fn Parcel.excess(self) -> F64 { @temperature - @surroundings }

pub fn Parcel.buoyancy(self) -> F64 { air.buoyancy(@temperature, @surroundings) }

// The joules per kilogram that the parcel gains in a step, which are negative if it's cold there.
pub fn Parcel.energy_to(self, higher: Parcel) -> F64 {
  (@buoyancy() + higher.buoyancy()) / 2.0 * F64(higher.height - @height)
}

pub fn Parcel.at_surface(profile: Profile) -> Parcel {
  surface = profile.surface()
  Parcel {
    height: 0,
    pressure: air.standard_pressure(F64(profile.elevation)),
    temperature: to_float(surface.temperature),
    surroundings: to_float(surface.temperature),
    is_saturated: surface.dew_point == surface.temperature,
  }
}

// Returns the parcel at every step from the ground to the highest reading, whether or not it could
// get there by itself.
pub fn lift(profile: Profile) -> List<Parcel> {
  claim result.size >= 2 and result[0].height == 0
  claim every i in 1..result.size { result[i - 1].height < result[i].height }
  claim result[result.size - 1].height == profile.highest().height
  claim identical(result[result.size - 1].surroundings, to_float(profile.highest().temperature))

  var parcel = Parcel.at_surface(profile)
  var path: List<Parcel> = [parcel]
  while parcel.height < profile.highest().height {
    invariant path.size >= 1 and identical(path[path.size - 1], parcel)

    parcel = parcel.next(profile)
    path.push(parcel)
  }

  path
}

// Returns the parcel one step higher. A step ends early at a reading, where the parcel saturates,
// and where it crosses the temperature curve. So each step is dry or cloudy, and warm or cold.
pub fn Parcel.next(self, profile: Profile) -> Parcel {
  require @height < profile.highest().height
  claim @height < result.height <= profile.highest().height
  claim if result.height == profile.highest().height {
    identical(result.surroundings, to_float(profile.highest().temperature))
  }

  (below, above) = profile.levels_around(@height)
  trial = @raised_to(min(@height + longest_step, above.height), below, above)
  var height = trial.height
  if @excess() * trial.excess() < 0.0 { height = @height_of_zero(trial, @excess(), trial.excess()) }

  if not @is_saturated
      and @condensation_height(trial, profile.surface()) is some(base)
      and base <= height {
    return Parcel { ..@raised_to(base, below, above), is_saturated: true }
  }

  if height == trial.height { trial } else { @raised_to(height, below, above) }
}

// Where a dry parcel saturates on its way to `higher`, if it does.
fn Parcel.condensation_height(self, higher: Parcel, surface: Level) -> Height? {
  condensing =
    air.condensation_temperature(to_float(surface.temperature), to_float(surface.dew_point))
  if higher.temperature > condensing { return none }
  @height_of_zero(higher, @temperature - condensing, higher.temperature - condensing)
}

// Where something that's `here` at this height, and `there` at the higher one, passes through zero.
fn Parcel.height_of_zero(self, higher: Parcel, here: F64, there: F64) -> Height {
  depth = higher.height - @height
  @height + (here / (here - there) * F64(depth)).ceil().to_int_clamped(1, depth)
}

fn Parcel.raised_to(self, height: Height, below: Level, above: Level) -> Parcel {
  surroundings = below.toward(above, :temperature, height)
  pressure =
    air.pressure_above(@pressure, F64(height - @height), (@surroundings + surroundings) / 2.0)
  temperature = if @is_saturated {
    air.cool_saturated(@temperature, @pressure, pressure)
  } else {
    air.cool_dry(@temperature, @pressure, pressure)
  }

  Parcel { height, pressure, temperature, surroundings, is_saturated: @is_saturated }
}
