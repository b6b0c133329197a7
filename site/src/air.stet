// The physics of moist air. Temperatures are in degrees Celsius, pressures in hectopascals and
// distances in meters. The moisture formulas are from Bolton (1980), "The computation of equivalent
// potential temperature".

const gravity = 9.80665
const dry_gas_constant = 287.04
const heat_capacity = 1005.7
const latent_heat = 2_501_000.0

// The mass of a water molecule, as a share of that of the average molecule in dry air.
const vapor_weight = 0.622
const freezing_in_kelvin = 273.15

fn kelvin(celsius: F64) -> F64 { celsius + freezing_in_kelvin }

// The pressure at the top of a layer of air, from the pressure at its bottom.
pub fn pressure_above(pressure: F64, depth: F64, mean_temperature: F64) -> F64 {
  pressure * (-gravity * depth / (dry_gas_constant * kelvin(mean_temperature))).exp()
}

// The pressure at an elevation, in the International Standard Atmosphere.
pub fn standard_pressure(elevation: F64) -> F64 {
  1013.25 * (1.0 - elevation / 44_330.8).pow(5.25588)
}

// The temperature at which lifted air saturates. That's below its dew point, since the dew point
// falls too as the air expands.
pub fn condensation_temperature(temperature: F64, dew_point: F64) -> F64 {
  dryness = (kelvin(temperature) / kelvin(dew_point)).ln() / 800.0
  1.0 / (1.0 / (kelvin(dew_point) - 56.0) + dryness) + 56.0 - freezing_in_kelvin
}

// The temperature of unsaturated air after it's lifted from one pressure to another.
pub fn cool_dry(temperature: F64, from: F64, to: F64) -> F64 {
  kelvin(temperature) * (to / from).pow(dry_gas_constant / heat_capacity) - freezing_in_kelvin
}

// The same for saturated air, which is warmed by the water that condenses in it. This is one step
// of the midpoint method, so the pressures should be close.
pub fn cool_saturated(temperature: F64, from: F64, to: F64) -> F64 {
  step = (to / from).ln()
  midway = temperature + saturated_slope(temperature, from) * step / 2.0
  temperature + saturated_slope(midway, (from * to).sqrt()) * step
}

// How fast saturated air's temperature changes with the logarithm of its pressure.
fn saturated_slope(temperature: F64, pressure: F64) -> F64 {
  absolute = kelvin(temperature)
  released = latent_heat * saturation_mixing_ratio(temperature, pressure)
  buffering = released * latent_heat * vapor_weight / (dry_gas_constant * absolute * absolute)
  (dry_gas_constant * absolute + released) / (heat_capacity + buffering)
}

// The most vapor that a kilogram of dry air can carry, in kilograms.
fn saturation_mixing_ratio(temperature: F64, pressure: F64) -> F64 {
  // The formula divides by zero at -243.5, and has given next to nothing long before that.
  if temperature < -150.0 { return 0.0 }
  vapor_pressure = 6.112 * (17.67 * temperature / (temperature + 243.5)).exp()
  vapor_weight * vapor_pressure / (pressure - vapor_pressure)
}

// The vapor in air that has this dew point, in kilograms for each kilogram of dry air. That grows
// without limit as the dew point nears the boiling point, past which the formula turns negative.
pub fn mixing_ratio(dew_point: F64, pressure: F64) -> F64 {
  ratio = saturation_mixing_ratio(dew_point, pressure)
  if ratio < 0.0 { F64.infinity() } else { ratio }
}

// The dew point of air that has this mixing ratio.
pub fn dew_point(ratio: F64, pressure: F64) -> F64 {
  vapor_pressure = pressure / (1.0 + vapor_weight / ratio)
  exponent = (vapor_pressure / 6.112).ln()
  243.5 * exponent / (17.67 - exponent)
}

// A parcel's upward acceleration, which is also the joules that a kilogram of it gains by rising a
// meter.
pub fn buoyancy(parcel: F64, surroundings: F64) -> F64 {
  gravity * (parcel - surroundings) / kelvin(surroundings)
}
