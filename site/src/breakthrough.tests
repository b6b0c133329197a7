import ./helpers { profile_of }
import ./samples { Sample }

fn high_needed_by(sample: Sample) -> HighNeeded { high_needed(sample.readings()) }

// The first three are the ticket's, and physics.tests checks them all against the slow model.
test high_needed_by {
  :loaded_gun   => :mixed_to(36.4)
  :desert       => :mixed_to(33.4)
  :tropical     => :no_warming(29.5)
  :fair_weather => :mixed_to(46.0)
  :winter_fog   => :mixed_to(51.5)
  :early_burst  => :no_warming(28.0)
}

test "drier air aloft needs a warmer high, but no more warmth at the surface" {
  var drier = Sample.loaded_gun.readings()
  drier.set(1, :dew_point, 10.0)
  expect high_needed(drier) == :mixed_to(37.9) and warmth_needed(drier) == 33.6
}

test "if no high does it, it's only over 60 when the range gets that far" {
  expect high_needed(profile_of([(0, -30.0, -35.0), (500, 20.0, -30.0), (6000, 10.0, -40.0)]))
    == :over_hottest

  // A bubble cools faster than 9.8° a kilometer in air that's far colder than itself.
  stuck = profile_of([
    (0, 30.0, -90.0), (100, -60.0, -90.0), (5000, -90.0, -90.0), (5100, -20.0, -90.0),
    (9000, -58.2, -90.0),
  ])
  expect warmest_high(stuck) == 30.0 and high_needed(stuck) == :unknown
}
