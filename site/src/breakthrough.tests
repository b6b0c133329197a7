import ./helpers { profile_of }
import ./samples { Sample }

test "drier air aloft needs a warmer high, but no more warmth at the surface" {
  var drier = Sample.loaded_gun.readings()
  drier.set(1, :dew_point, 10.0)
  expect high_needed(drier) == :mixed_to(37.9) and warmth_needed(drier) == 33.6
}

test "if no high does it, it's only over 60 when the range gets that far" {
  expect high_needed(profile_of([(0, -30.0, -35.0), (500, 20.0, -30.0), (6000, 10.0, -40.0)]))
    == :over_hottest

  // A bubble cools faster than 9.8° a kilometer in air that's far colder than itself.
  stuck = profile_of([
    (0, 30.0, -90.0), (100, -60.0, -90.0), (5000, -90.0, -90.0), (5100, -20.0, -90.0),
    (9000, -58.2, -90.0),
  ])
  expect warmest_high(stuck) == 30.0 and high_needed(stuck) == :unknown
}
