import ./helpers { Row, mended_profile, profile_of }
import ./samples { Sample }

test "the samples' figures agree with reference/forecast.py" {
  (sample, base, energy, lid, needed) = each(
    (Sample.loaded_gun, 824, 2612.0, 105.0, 33.6),
    (Sample.fair_weather, 1130, 38.0, 0.0, 32.5),
    (Sample.tropical, 701, 2637.0, 8.0, 29.3),
    (Sample.desert, 2538, 0.0, 0.0, 33.3),
    (Sample.winter_fog, 0, 0.0, 0.0, 30.0),
    (Sample.early_burst, 1138, 815.0, 6.0, 27.8),
  )
  forecast = Forecast(sample.readings())
  expect forecast.cloud_base is some(found) and (found - base).abs() <= 5

  // In very moist air the two methods drift 0.4 degrees apart by 12 km, which is 4% of the energy.
  expect forecast.rising_energy.is_near(energy, 0.04 * energy)
  expect (forecast.lid_energy is none) == (energy == 0.0)
  expect (forecast.lid_energy else 0.0).is_near(lid, 1.0 + 0.03 * lid)

  // In winter it's the cloud's depth that decides, and the two methods' tops are 100 m apart.
  slack = if sample == :winter_fog { 0.35 } else { 0.15 }
  expect forecast.warmth_needed is some(warmth) and to_float(warmth).is_near(needed, slack)
}

test "a tenth of a degree at the highest reading decides whether the top is known" {
  // The parcel gets to 4,000 m at between 4.3 and 4.4 degrees.
  still_warm = Forecast(profile_of([(0, 28.0, 20.0), (2000, 8.0, 5.0), (4000, 4.3, -20.0)]))
  just_cold = Forecast(profile_of([(0, 28.0, 20.0), (2000, 8.0, 5.0), (4000, 4.4, -20.0)]))
  expect still_warm.cloud_top == :unknown
  expect just_cold.cloud_top is :at(top) and 3900 < top <= 4000
}

test "the top is unknown when the parcel is buoyant at the highest reading, even above a lid" {
  forecast = Forecast(profile_of([(0, 26.0, 16.0), (500, 28.0, 10.0), (5000, -20.0, -30.0)]))
  expect forecast.fate is :stalls(_) and forecast.cloud_top == :unknown
}

test "readings that end below the cloud base give no base and no top" {
  forecast = Forecast(profile_of([(0, 30.0, 0.0), (500, 20.0, 0.0)]))
  expect forecast.cloud_base is none and forecast.cloud_top == :unknown
  expect forecast.rising_energy == 0.0
}

test "no warmth is enough under a lid that's hotter than the ground can get" {
  expect Forecast(profile_of([(0, 20.0, 0.0), (500, 60.0, 0.0), (2000, 60.0, 0.0)])).warmth_needed
    is none
}

test "a capped day says how high a cloud could reach, and a stormy one doesn't" {
  expect Forecast(Sample.loaded_gun.readings()).unreached_top() is some(top)
    and 11_500 < top < 13_500
  expect Forecast(Sample.tropical.readings()).unreached_top() is none
}

test "the layers cover the path, and the bubble's base is the parcel's" (
  first: Row,
  second: Row,
  others: List<Row>,
) {
  air = mended_profile(first, second, others)
  path = lift(air)
  var reached = 0
  for layer in layers_of(path) {
    expect layer.path[0].height == reached and (layer.energy > 0.0) == (layer.kind != :cold)
    reached = layer.top()
  }

  expect reached == air.highest().height
  if fate_of(air) is :cloud(base, _) | :towers(base, _) {
    expect path.first_where(parcel => parcel.is_saturated)?.height == base
  }
}
