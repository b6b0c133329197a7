// The surface warmth, and the afternoon high, that a bubble needs to break through.
import ./fate { fate_of }
import ./mixing { mix, warmest_high }
import ./profile { Level, Profile, Temperature, hottest }

// A stuck bubble needs the first warmer surface temperature at which it breaks through, or none if
// even the hottest isn't enough. One that's through needs the coolest that it could fall to without
// stalling on the way, down to the dew point. The moisture and the air aloft stay as they are.
//
// Warmth raises a cloud's base, which can make a tower too shallow to count. So the answers aren't
// in order, and this tries each tenth of a degree where a bisection could miss a gap.
pub fn warmth_needed(profile: Profile) -> Temperature? {
  claim if result is some(needed) {
    fate_of(warmed_to(profile, needed)) is :towers(_, _) | :escapes(_, _)
  }

  // No smaller warming frees a stuck bubble.
  claim every cooler: Temperature {
    if profile.levels[0].temperature <= cooler
        and (result is none or result is some(needed) and cooler < needed) {
      fate_of(warmed_to(profile, cooler)) is :stalls(_) | :cloud(_, _)
    }
  }

  // A tenth of a degree less isn't enough, or would be below the dew point.
  claim every cooler: Temperature {
    if result is some(needed) and cooler == needed - 0.1 and cooler >= profile.levels[0].dew_point {
      fate_of(warmed_to(profile, cooler)) is :stalls(_) | :cloud(_, _)
    }
  }

  // If the warmth is reached, no cooling that stops short of it can make the bubble stall.
  claim every between: Temperature {
    if result is some(needed) and needed <= between <= profile.levels[0].temperature {
      fate_of(warmed_to(profile, between)) is :towers(_, _) | :escapes(_, _)
    }
  }

  // She's never told that a stuck bubble is warm enough, or that one that's through needs more.
  claim fate_of(profile).breaks_through()
    == (result is some(needed) and needed <= profile.levels[0].temperature)

  // Nor is she offered a temperature that the surface air couldn't have without losing moisture.
  claim if result is some(needed) { needed >= profile.levels[0].dew_point }

  surface = profile.surface()
  var trial = surface.temperature
  if fate_of(profile).breaks_through() {
    while trial > surface.dew_point and breaks_through_at(profile, trial - 0.1) { trial -= 0.1 }
  } else {
    while not breaks_through_at(profile, trial) {
      if trial == hottest { return none }
      trial += 0.1
    }
  }

  trial
}

fn breaks_through_at(profile: Profile, temperature: Temperature) -> Bool {
  fate_of(warmed_to(profile, temperature)).breaks_through()
}

fn warmed_to(profile: Profile, temperature: Temperature) -> Profile {
  // Only the surface temperature differs.
  claim result.elevation == profile.elevation and result.levels[1..] == profile.levels[1..]
  claim if temperature >= profile.levels[0].dew_point {
    result.levels[0] == Level { ..profile.levels[0], temperature }
  }

  claim if temperature == profile.levels[0].temperature { identical(result, profile) }

  var warmed = copy profile
  warmed.set(0, :temperature, temperature)
  warmed
}

pub type HighNeeded =
  // The unmixed bubble is through, at this ground temperature.
  | no_warming(Temperature)
  | mixed_to(Temperature)
  | over_hottest
  // No high in the range is enough, and the readings end too low to try a warmer one.
  | unknown

// The coolest afternoon high at which the bubble breaks through. These answers aren't in order
// either, so it tries each tenth of a degree.
pub fn high_needed(unmixed: Profile) -> HighNeeded {
  spec ground = unmixed.levels[0].temperature

  // The bubble breaks through at the high that's given.
  claim if result is :no_warming(high) | :mixed_to(high) {
    ground <= high <= warmest_high(unmixed) and is_through_at_high(unmixed, high)
  }

  // It does at no cooler high in the range, or at none at all if no high is given.
  claim every cooler: Temperature {
    if ground <= cooler <= warmest_high(unmixed)
        and (result is :over_hottest | :unknown
          or result is :no_warming(high) | :mixed_to(high) and cooler < high) {
      not is_through_at_high(unmixed, cooler)
    }
  }

  claim (result is :no_warming(_)) == fate_of(unmixed).breaks_through()
  claim if result is :no_warming(high) { high == ground }
  claim if result is :over_hottest | :unknown {
    (result is :over_hottest) == (warmest_high(unmixed) == 60.0)
  }

  claim never panics
  claim terminates

  if fate_of(unmixed).breaks_through() { return :no_warming(unmixed.surface().temperature) }
  warmest = warmest_high(unmixed)
  var high = unmixed.surface().temperature
  while high < warmest {
    high += 0.1
    if fate_of(mix(unmixed, high).readings).breaks_through() { return :mixed_to(high) }
  }

  if warmest == hottest { :over_hottest } else { :unknown }
}

spec fn is_through_at_high(unmixed: Profile, high: Temperature) -> Bool {
  fate_of(mix(unmixed, high).readings) is :towers(_, _) | :escapes(_, _)
}
