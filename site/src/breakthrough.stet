// The surface warmth that a bubble needs to break through.
import ./fate { fate_of }
import ./profile { Level, Profile, Temperature, hottest }

// Returns the coolest surface temperature at which a bubble breaks through, with the moisture and
// the air aloft as they are. Returns none if even the hottest isn't enough.
//
// Warmth raises a cloud's base, which can make a tower too shallow to count. So the answers aren't
// in order, and this tries each tenth of a degree where a bisection could miss the first.
pub fn warmth_needed(profile: Profile) -> Temperature? {
  spec start = coolest_to_try(profile)
  claim if result is some(needed) {
    needed >= start and fate_of(warmed_to(profile, needed)) is :towers(_, _) | :escapes(_, _)
  }

  claim every cooler: Temperature {
    if start <= cooler and (result is none or result is some(needed) and cooler < needed) {
      fate_of(warmed_to(profile, cooler)) is :stalls(_) | :cloud(_, _)
    }
  }

  // If the warmth is reached, no cooling that stops short of it can make the bubble stall.
  claim every between: Temperature {
    if result is some(needed) and needed <= between <= profile.levels[0].temperature {
      fate_of(warmed_to(profile, between)) is :towers(_, _) | :escapes(_, _)
    }
  }

  // She's never told that a stuck bubble is warm enough, or that one that's through needs more.
  claim fate_of(profile).breaks_through()
    == (result is some(needed) and needed <= profile.levels[0].temperature)

  // Nor is she offered a temperature that the surface air couldn't have without losing moisture.
  claim if result is some(needed) { needed >= profile.levels[0].dew_point }

  var trial = coolest_to_try(profile)
  while not breaks_through_at(profile, trial) {
    if trial == hottest { return none }
    trial += 0.1
  }

  trial
}

// A bubble that's stuck needs more warmth than it has. One that's through could have made do with
// less, down to the dew point.
fn coolest_to_try(profile: Profile) -> Temperature {
  claim result
    == if fate_of(profile) is :towers(_, _) | :escapes(_, _) {
      profile.levels[0].dew_point
    } else {
      profile.levels[0].temperature
    }

  surface = profile.surface()
  if fate_of(profile).breaks_through() { surface.dew_point } else { surface.temperature }
}

fn breaks_through_at(profile: Profile, temperature: Temperature) -> Bool {
  fate_of(warmed_to(profile, temperature)).breaks_through()
}

fn warmed_to(profile: Profile, temperature: Temperature) -> Profile {
  // Only the surface temperature differs.
  claim result.elevation == profile.elevation and result.levels[1..] == profile.levels[1..]
  claim if temperature >= profile.levels[0].dew_point {
    result.levels[0] == Level { ..profile.levels[0], temperature }
  }

  claim if temperature == profile.levels[0].temperature { identical(result, profile) }

  var warmed = copy profile
  warmed.set(0, :temperature, temperature)
  warmed
}
