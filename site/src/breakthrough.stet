// The surface warmth that a bubble needs to break through.
import ./fate { fate_of }
import ./profile { Profile, Temperature, hottest }

// Returns the coolest surface temperature at which a bubble breaks through, with the moisture and
// the air aloft as they are. Returns none if even the hottest isn't enough.
//
// Warmth raises a cloud's base, which can make a tower too shallow to count. So the answers aren't
// in order, and this tries each tenth of a degree where a bisection could miss the first.
pub fn warmth_needed(profile: Profile) -> Temperature? {
  spec start = coolest_to_try(profile)
  claim if result is some(needed) { needed >= start and breaks_through_at(profile, needed) }
  claim every cooler: Temperature {
    if start <= cooler and (result is none or result is some(needed) and cooler < needed) {
      not breaks_through_at(profile, cooler)
    }
  }

  var trial = coolest_to_try(profile)
  while not breaks_through_at(profile, trial) {
    if trial == hottest { return none }
    trial += 0.1
  }

  trial
}

// A bubble that's stuck needs more warmth than it has. One that's through could have made do with
// less, down to the dew point.
fn coolest_to_try(profile: Profile) -> Temperature {
  surface = profile.surface()
  if fate_of(profile).breaks_through() { surface.dew_point } else { surface.temperature }
}

fn breaks_through_at(profile: Profile, temperature: Temperature) -> Bool {
  var warmed = copy profile
  warmed.set(0, :temperature, temperature)
  fate_of(warmed).breaks_through()
}
