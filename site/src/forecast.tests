import ./helpers { Row, mended_profile, profile_of }
import ./samples { Sample }

test "the samples' figures agree with reference/forecast.py" {
  (sample, base, energy, lid, needed) = each(
    (Sample.loaded_gun, 824, 2612.0, 105.0, 33.6),
    (Sample.fair_weather, 1130, 38.0, 0.0, 32.5),
    (Sample.tropical, 701, 2637.0, 8.0, 29.3),
    (Sample.desert, 2538, 0.0, 0.0, 33.3),
    (Sample.winter_fog, 0, 0.0, 0.0, 30.0),
    (Sample.early_burst, 1138, 815.0, 6.0, 27.8),
  )
  forecast = Forecast(sample.readings())
  expect forecast.cloud_base is some(found) and (found - base).abs() <= 5

  // In very moist air the two methods drift 0.4 degrees apart by 12 km, which is 4% of the energy.
  expect forecast.rising_energy.is_near(energy, 0.04 * energy)
  expect (forecast.lid_energy is none) == (energy == 0.0)
  expect (forecast.lid_energy else 0.0).is_near(lid, 1.0 + 0.03 * lid)

  // In winter it's the cloud's depth that decides, and the two methods' tops are 100 m apart.
  slack = if sample == :winter_fog { 0.35 } else { 0.15 }
  expect forecast.warmth_needed is some(warmth) and to_float(warmth).is_near(needed, slack)
}

type Shape = richer_above | richer_below | sharp_but_thin | hot_ground | plateau | arctic | cut_off

// The first three have two warm layers, so the lid depends on which one counts.
//
// reference/forecast.py reads its days from this function's text, so keep to plain numbers.
fn Shape.readings(self) -> Profile {
  match self {
    :richer_above => profile_of([
      (0, 25.0, 17.0), (500, 21.5, 10.0), (1500, 10.5, 5.0), (2500, 12.0, -5.0),
      (6000, -18.0, -30.0), (9000, -38.0, -50.0), (11_000, -38.0, -60.0),
    ])
    :richer_below => profile_of([
      (0, 25.0, 17.0), (500, 21.5, 10.0), (1500, 10.5, 5.0), (4500, -8.0, -15.0),
      (5000, 0.0, -20.0), (7000, -20.0, -30.0), (8000, -20.0, -40.0),
    ])
    :sharp_but_thin => profile_of([
      (0, 25.0, 17.0), (1000, 15.6, 10.0), (1200, 7.0, 5.0), (1400, 17.0, -5.0),
      (5000, -9.0, -30.0), (9000, -36.0, -50.0), (11_000, -36.0, -60.0),
    ])
    :hot_ground => profile_of(
      [
        (0, 42.0, 12.0), (50, 37.0, 10.0), (3000, 9.0, 0.0), (3300, 12.0, -5.0),
        (8000, -26.0, -40.0), (11_000, -30.0, -50.0),
      ],
      elevation: 700,
    )
    :plateau => profile_of(
      [
        (0, 12.0, 3.0), (600, 8.0, 0.0), (2000, -5.0, -9.0), (6000, -33.0, -45.0),
        (9000, -45.0, -60.0),
      ],
      elevation: 4500,
    )
    :arctic => profile_of([
      (0, -12.0, -15.0), (300, -13.0, -17.0), (1500, -27.0, -30.0), (4000, -49.0, -55.0),
      (6000, -50.0, -65.0),
    ])
    :cut_off => profile_of(
      [
        (0, 26.5, 20.0), (400, 22.4, 18.8), (1200, 16.0, 15.2), (1600, 18.2, 6.0),
        (2200, 15.0, 1.2), (3000, 8.9, -4.8), (4200, -0.8, -13.5), (5600, -11.4, -24.0),
      ],
      elevation: 360,
    )
  }
}

test "seven shapes of day agree with reference/forecast.py" {
  (shape, base, energy, lid, height, needed) = each(
    (Shape.richer_above, 1013, 989.0, 141.0, 526, 27.7),
    (Shape.richer_below, 1013, 510.0, 30.0, 526, 25.7),
    (Shape.sharp_but_thin, 1010, 720.0, 99.0, 1333, 30.6),
    (Shape.hot_ground, 3693, 653.0, 100.0, 3374, 45.3),
    (Shape.plateau, 1126, 605.0, 72.0, 485, 13.7),
    (Shape.arctic, 370, 164.0, 33.0, 323, -11.0),
    (Shape.cut_off, 824, 385.0, 105.0, 1292, 33.6),
  )
  forecast = Forecast(shape.readings())
  expect forecast.cloud_base is some(found) and (found - base).abs() <= 5
  expect (forecast.fate.height() - height).abs() <= 5
  expect forecast.lid_energy is some(cost) and cost.is_near(lid, 1.0)
  expect forecast.warmth_needed is some(warmth) and to_float(warmth).is_near(needed, 0.15)

  // The page uses the textbook rate for saturated air, which cools a little faster than the
  // reference's balance of heat. Given that rate, the reference comes within 1% of the page.
  expect 0.94 * energy <= forecast.rising_energy <= energy
}

fn top_when(dew_point: Temperature, at_highest: Temperature) -> CloudTop {
  Forecast(profile_of([
    (0, 28.0, dew_point),
    (2000, 8.0, 5.0),
    (4000, at_highest, -20.0),
  ])).cloud_top
}

test "a tenth of a degree at the highest reading decides whether a deep cloud's top is known" {
  // The parcel saturates at 976 m, and gets to 4,000 m at between 4.6 and 4.7 degrees.
  expect top_when(20.3, 4.6) == :unknown
  expect top_when(20.3, 4.7) is :at(top) and 3976 <= top <= 4000
}

test "a cloud that's just short of 3 km deep at the highest reading has an unknown top, warm or not" {
  // This one saturates at 1,013 m, and gets there at between 4.3 and 4.4 degrees.
  expect top_when(20.0, each(4.3, 4.4)) == :unknown
}

test "the top is unknown when the parcel is buoyant at the highest reading, even above a lid" {
  forecast = Forecast(profile_of([(0, 26.0, 16.0), (500, 28.0, 10.0), (5000, -20.0, -30.0)]))
  expect forecast.fate is :stalls(_) and forecast.cloud_top == :unknown
}

test "the top is unknown however slight the warmth at the highest reading" {
  forecast = Forecast(profile_of([(0, 10.0, 10.0), (100, 9.4, 9.4)]))
  expect forecast.is_buoyant_at_top() and forecast.cloud_top == :unknown
  expect forecast.rising_energy == 0.0 and forecast.lid_energy is none
}

test "readings that end below the cloud base give no base and no top" {
  forecast = Forecast(profile_of([(0, 30.0, 0.0), (500, 20.0, 0.0)]))
  expect forecast.cloud_base is none and forecast.cloud_top == :unknown
  expect forecast.rising_energy == 0.0
}

test "no warmth is enough under a lid that's hotter than the ground can get" {
  expect Forecast(profile_of([(0, 20.0, 0.0), (500, 60.0, 0.0), (2000, 60.0, 0.0)])).warmth_needed
    is none
}

test "a capped day says how high a cloud could reach, and a stormy one doesn't" {
  expect Forecast(Sample.loaded_gun.readings()).unreached_top() is some(top)
    and 11_500 < top < 13_500
  expect Forecast(Sample.tropical.readings()).unreached_top() is none
}

test "the layers cover the path, and the bubble's base is the parcel's" (
  first: Row,
  second: Row,
  others: List<Row>,
) {
  air = mended_profile(first, second, others)
  path = lift(air)
  var reached = 0
  for layer in layers_of(path) {
    expect layer.path[0].height == reached and (layer.energy > 0.0) == (layer.kind != :cold)
    reached = layer.top()
  }

  expect reached == air.highest().height
  if fate_of(air) is :cloud(base, _) | :towers(base, _) {
    expect path.first_where(parcel => parcel.is_saturated)?.height == base
  }
}
