// A slow, plain version of the physics, which shares no code with the page's. It solves the same
// equations, so the two should agree closely, but it does so by height and a meter at a time.
import ./profile { Profile }

const gravity = 9.80665
const gas_constant = 287.04
const heat_capacity = 1005.7
const latent_heat = 2.501e6

// Temperatures are in kelvin. A bubble is told its cloud base, since rounding that to the other
// meter would shift the rest of its path by up to 0.02 degrees, which could hide a slip.
pub data Bubble { height: Int, pressure: F64, temperature: F64, air: F64, base: Int? }

fn kelvin(tenths: Int) -> F64 { F64(tenths) / 10.0 + 273.15 }

fn Bubble.new(profile: Profile, base: Int?) -> Bubble {
  temperature = kelvin(profile.levels[0].temperature.units)
  pressure = 1013.25 * (1.0 - 0.0065 * F64(profile.elevation) / 288.15).pow(5.25588)
  Bubble { height: 0, pressure, temperature, air: temperature, base }
}

fn Bubble.is_cloudy(self) -> Bool { @base is some(base) and @height >= base }

// The first meter at which a dry bubble has cooled to Bolton's condensation temperature.
pub fn cloud_base(profile: Profile) -> Int? {
  temperature = kelvin(profile.levels[0].temperature.units)
  dew_point = kelvin(profile.levels[0].dew_point.units)
  if dew_point == temperature { return 0 }
  condensing = 56.0 + 1.0 / (1.0 / (dew_point - 56.0) + (temperature / dew_point).ln() / 800.0)
  climb(profile, none).find_where(bubble => bubble.temperature <= condensing)
}

// In degrees a meter. The saturated rate is the one in the AMS Glossary of Meteorology.
fn Bubble.lapse_rate(self, is_cloudy: Bool) -> F64 {
  if not is_cloudy or @temperature < 100.0 { return gravity / heat_capacity }
  vapor = 6.112 * (17.67 * (@temperature - 273.15) / (@temperature - 29.65)).exp()
  heat = latent_heat * 0.622 * vapor / (@pressure - vapor) / (gas_constant * @temperature)
  gravity * (1.0 + heat) / (heat_capacity + heat * latent_heat * 0.622 / @temperature)
}

fn Bubble.rise_a_meter(edit self, profile: Profile) {
  (start, is_cloudy) = (@temperature, @is_cloudy())
  @height += 1
  var index = 1
  while profile.levels[index].height < @height { index += 1 }

  (below, above) = (profile.levels[index - 1], profile.levels[index])
  share = F64(@height - below.height) / F64(above.height - below.height)
  air = kelvin(below.temperature.units) * (1.0 - share) + kelvin(above.temperature.units) * share
  mean_air = (@air + air) / 2.0
  cooling_below = @lapse_rate(is_cloudy) * @temperature / mean_air
  @temperature = start - cooling_below
  @pressure *= (-gravity / (gas_constant * mean_air)).exp()
  @air = air

  // That first guess gives the rate at the top of the meter, and the answer uses the mean.
  cooling_above = @lapse_rate(is_cloudy) * @temperature / mean_air
  @temperature = start - (cooling_below + cooling_above) / 2.0
}

// The bubble at each meter from the ground to the highest reading.
pub fn climb(profile: Profile, base: Int?) -> List<Bubble> {
  var bubble = Bubble(profile, base)
  var path: List<Bubble> = [bubble]
  while bubble.height < ceiling(profile) {
    bubble.rise_a_meter(profile)
    path.push(bubble)
  }

  path
}

fn ceiling(profile: Profile) -> Int { profile.levels[profile.levels.size - 1].height }

// The energy gained in one meter, by a bubble that's `nudge` degrees warmer than these.
fn gain(lower: Bubble, higher: Bubble, nudge: F64) -> F64 {
  ratios = (lower.temperature + nudge) / lower.air + (higher.temperature + nudge) / higher.air
  gravity * (ratios / 2.0 - 1.0)
}

// A stretch of warm cloud. `core` is the height at which it lifts the most, and `strongest` is that
// lift.
pub data Updraft { energy: F64 = 0.0, top: Int = 0, core: Int = 0, strongest: F64 = 0.0 }

// Those with less than 1 J/kg are slight, and are left out.
pub fn updrafts(path: [Bubble], nudge: F64) -> List<Updraft> {
  var found = List<Updraft>(), was_rising = false
  for height in 1..path.size {
    gained = gain(path[height - 1], path[height], nudge)
    is_rising = gained > 0.0 and path[height - 1].is_cloudy()
    if is_rising and not was_rising { found.push(Updraft {}) }
    was_rising = is_rising
    if not is_rising { continue }

    edit updraft = found[found.size - 1]
    updraft.energy += gained
    updraft.top = height
    if gained > updraft.strongest {
      updraft = Updraft { ..updraft, core: height, strongest: gained }
    }
  }

  found.filter(updraft => updraft.energy >= 1.0)
}

// What all the cold air below a height costs.
pub fn cost_to_reach(path: [Bubble], top: Int, nudge: F64) -> F64 {
  var cost = 0.0
  for height in 1..=top {
    cost -= min(gain(path[height - 1], path[height], nudge), 0.0)
  }

  cost
}

// Where a released bubble would saturate, is last a warm cloud, and runs out of energy or of
// readings.
pub data Flight { base: Int?, last_warm: Int?, end: Int, has_energy_left: Bool, ends_warm: Bool }

pub fn fly(profile: Profile, base: Int?, nudge: F64) -> Flight {
  var bubble = Bubble(profile, base), energy = 5.0 * 5.0 / 2.0
  var path: List<Bubble> = [bubble]
  while energy > 0.0 and bubble.height < ceiling(profile) {
    lower = bubble
    bubble.rise_a_meter(profile)
    gained = gain(lower, bubble, nudge)
    energy += if lower.is_cloudy() { gained } else { min(gained, 0.0) }
    path.push(bubble)
  }

  last_warm = updrafts(path, nudge).last()?.top
  ends_warm = bubble.temperature + nudge > bubble.air
  Flight { base, last_warm, end: bubble.height, has_energy_left: energy > 0.0, ends_warm }
}

pub type Outcome = stalls | cloud | towers | escapes

pub fn Flight.outcome(self) -> Outcome {
  was_deep = @base is some(bottom) and @last_warm is some(top) and top - bottom >= 3000
  if @has_energy_left {
    return if was_deep and not @ends_warm { :towers } else { :escapes }
  }

  base = @base else return :stalls
  if @end <= base { return :stalls }
  if was_deep { :towers } else { :cloud }
}
