import ./helpers { Row, mended_profile, profile_of }
import ./profile { Elevation, Temperature }

fn path_from(temperature: Temperature, dew_point: Temperature) -> List<Parcel> {
  lift(profile_of([(0, temperature, dew_point), (1000, 20.0, 0.0), (11_000, -50.0, -60.0)]))
}

// Bolton's equation 43, in kelvin. The code doesn't use it, so it's a second opinion.
fn equivalent_potential_temperature(parcel: Parcel) -> F64 {
  absolute = parcel.temperature + 273.15
  vapor = 6.112 * (17.67 * parcel.temperature / (parcel.temperature + 243.5)).exp()
  grams = 622.0 * vapor / (parcel.pressure - vapor)
  dry = absolute * (1000.0 / parcel.pressure).pow(0.2854 * (1.0 - 0.00028 * grams))
  dry * ((3.376 / absolute - 0.00254) * grams * (1.0 + 0.00081 * grams)).exp()
}

test "dry air cools by 9.8 degrees in a kilometer" {
  parcel = path_from(30.0, 0.0).first_where(it => it.height == 1000) else panic("it's a reading")
  expect parcel.temperature.is_near(20.2, 0.1)
  expect parcel.pressure.is_near(903.5, 0.2)
  expect parcel.surroundings == 20.0
}

test "air saturates about 125 meters up for each degree that it's above its dew point" {
  spread = each(0, 1, 5, 10, 20)
  path = path_from(30.0, profile.nearest_temperature(30.0 - F64(spread)))
  base = path.first_where(it => it.is_saturated) else panic("it never saturated")

  // The base is rounded up to a whole meter.
  expect F64(base.height).is_near(125.0 * F64(spread), 3.0 * F64(spread) + 1.0)
}

test "saturated air cools more slowly, and keeps its equivalent potential temperature" {
  cloudy = path_from(28.0, each(8.0, 15.0, 22.0)).filter(it => it.is_saturated)
  cooling =
    (cloudy[0].temperature - cloudy[1].temperature) / F64(cloudy[1].height - cloudy[0].height)
  expect 0.003 < cooling < 0.006

  at_base = equivalent_potential_temperature(cloudy[0])
  for parcel in cloudy {
    expect equivalent_potential_temperature(parcel).is_near(at_base, 1.5)
  }
}

test "a high station starts at a lower pressure" {
  denver = profile_of([(0, 20.0, 5.0), (100, 19.0, 5.0)], elevation: 1600)
  expect Parcel.at_surface(denver).pressure.is_near(835.2, 0.2)
}

test "a parcel cools all the way up any profile" (first: Row, second: Row, others: List<Row>) {
  path = lift(mended_profile(first, second, others))
  for i in 1..path.size {
    expect -273.15 < path[i].temperature < path[i - 1].temperature
  }
}

test "a parcel cools all the way up the most extreme profiles" {
  elevation: Elevation = each(-500, 6000)
  ground: Temperature = each(-120.0, 60.0)
  aloft: Temperature = each(-120.0, 60.0)
  rows: List<Row> = [(0, ground, each(-120.0, ground)), (1, aloft, aloft), (40_000, aloft, aloft)]
  path = lift(profile_of(rows, elevation: elevation))
  for i in 1..path.size {
    expect -273.15 < path[i].temperature < path[i - 1].temperature
  }
}
