import ./helpers { Row, mended_profile, profile_of }
import ./samples { Sample }

// The heights that are expected of the samples come from reference/forecast.py.
fn is_about(height: Height, expected: Height) -> Bool {
  (height - expected).abs() <= expected / 100
}

test "a bubble stalls in the desert's morning inversion, with no cloud" {
  expect fate_of(Sample.desert.readings()) is :stalls(height) and is_about(height, 223)
}

test "a cloud that's never buoyant ends where its energy runs out" {
  expect fate_of(Sample.winter_fog.readings()) is :cloud(0, top) and is_about(top, 340)
}

test "a shallow cloud ends where it was last warm" {
  (sample, low, high) = each((Sample.loaded_gun, 824, 1292), (Sample.fair_weather, 1130, 2080))
  fate = fate_of(sample.readings())
  expect fate is :cloud(base, top) and is_about(base, low) and is_about(top, high)
  expect not fate.breaks_through()
}

test "a tropical bubble pushes through a weak lid and towers" {
  fate = fate_of(Sample.tropical.readings())
  expect fate is :towers(base, top) and is_about(base, 701) and is_about(top, 14_636)
  expect fate.breaks_through()
}

test "a bubble that's buoyant at the highest reading escapes" {
  fate = fate_of(Sample.early_burst.readings())
  expect fate is :escapes(some(base), 6000) and is_about(base, 1138)
  expect fate_of(profile_of([(0, 30.0, 0.0), (500, 20.0, 0.0)])) == :escapes(none, 500)
}

test "a bubble that's cold but still coasting at the highest reading escapes" {
  expect fate_of(profile_of([(0, 10.0, 10.0), (50, 10.0, 10.0)])) == :escapes(0, 50)
}

test "warmth below the cloud base doesn't carry a bubble through a lid" {
  // The bubble is 5 degrees too warm for a kilometer, which would pay for this lid several times.
  lidded = profile_of([
    (0, 30.0, 0.0), (10, 25.0, 0.0), (1000, 15.0, 0.0), (1100, 22.0, 0.0), (2000, 9.0, 0.0),
  ])
  expect fate_of(lidded) is :stalls(height) and 1100 < height < 1300
}

expect settle(1000, 3999, 5000) == :cloud(1000, 3999)
expect settle(1000, 4000, 5000) == :towers(1000, 4000)
expect settle(1000, none, 5000) == :cloud(1000, 5000)

test "a cloud is upright and within the readings" (first: Row, second: Row, others: List<Row>) {
  air = mended_profile(first, second, others)
  fate = fate_of(air)
  expect fate.height() <= air.highest().height
  if fate is :cloud(base, top) { expect base <= top }
}
