// Compares every figure with slow_model.tests, on many shapes of profile.
import ./breakthrough { high_needed }
import ./fate { Fate, fate_of }
import ./forecast { Forecast }
import ./helpers { Row, invented_day, profile_of }
import ./mixing { mix, warmest_high }
import ./parcel { lift }
import ./profile { Level, Profile, Temperature, to_float }
import ./samples { Sample }
import ./slow_model { Bubble, Outcome, climb, cloud_base, cost_to_reach, fly, updrafts }

// The model's bubble as it is, a little colder, and a little warmer.
fn nudges(slack: F64) -> List<F64> { [0.0, -slack, slack] }

fn expect_same_path(forecast: Forecast, path: [Bubble], slack: F64) {
  for parcel in forecast.path {
    bubble = path[parcel.height]
    expect (parcel.temperature + 273.15).is_near(bubble.temperature, slack)
    expect (parcel.surroundings + 273.15).is_near(bubble.air, 1e-9)
  }
}

fn expect_same_energies(forecast: Forecast, path: [Bubble], slack: F64) {
  least = updrafts(path, -slack).sum(it => it.energy)
  most = updrafts(path, slack).sum(it => it.energy)
  expect least <= forecast.rising_energy <= most

  expect (forecast.lid_energy is none) == (forecast.rising_energy == 0.0)
  lid = forecast.lid_energy else return
  cores = nudges(slack).filter_map(nudge => updrafts(path, nudge).max_by(it => it.energy)?.core)
  costs = cores.map(core => (cost_to_reach(path, core, slack), cost_to_reach(path, core, -slack)))
  expect costs.any(((low, high)) => low <= lid <= high)
}

fn outcome_of(fate: Fate) -> Outcome {
  match fate {
    :stalls(_) => :stalls
    :cloud(_, _) => :cloud
    :towers(_, _) => :towers
    :escapes(_, _) => :escapes
  }
}

// The verdict and the figures come from separate climbs.
fn expect_one_base(forecast: Forecast) {
  match forecast.fate {
    :stalls(height) => if forecast.cloud_base is some(base) { expect height <= base }
    :cloud(base, _) | :towers(base, _) => { expect forecast.cloud_base == base }
    :escapes(base, _) => { expect forecast.cloud_base == base }
  }
}

fn expect_same_fate(forecast: Forecast, air: Profile, slack: F64) {
  (fate, base) = (forecast.fate, forecast.cloud_base)
  expect_one_base(forecast)
  expect nudges(slack).any(nudge => fly(air, base, nudge).outcome() == outcome_of(fate))

  (colder, warmer) = (fly(air, base, -slack), fly(air, base, slack))
  is_last_warm = warmer.last_warm is some(highest)
    and (colder.last_warm else warmer.base else 0) - 1 <= fate.height() <= highest + 1
  is_end = (colder.last_warm is none or fate is :escapes(_, _))
    and colder.end - 1 <= fate.height() <= warmer.end
  expect is_last_warm or is_end
}

// The page takes buoyancy to change evenly through a step. Where the air changes by d degrees in
// one, that's like an error in the parcel of d² / 6T. Warming the ground can make d large.
fn first_step_error(air: Profile) -> F64 {
  (below, above) = (to_float(air.levels[0].temperature), to_float(air.levels[1].temperature))
  change = (above - below) * min(100.0 / F64(air.levels[1].height), 1.0)
  change * change / (6.0 * (min(below, above) + 273.15))
}

// The model's bubble has to break through at the reported warmth, and at each tenth from there up
// to the present temperature. It has to stall a tenth below that warmth, unless that's under the
// dew point, and at each tenth on the way up to it.
fn expect_same_warmth(forecast: Forecast, air: Profile, slack: F64) {
  surface = air.levels[0]
  (present, needed) = (surface.temperature.units, forecast.warmth_needed?.units else 601)
  coolest = max(min(present, needed - 1), surface.dew_point.units)
  for tenths in coolest..=min(max(present, needed), 600) {
    temperature = Temperature.units(tenths)
    levels = [Level { ..surface, temperature }] + air.levels[1..]
    warmed = Profile.from_levels(air.elevation, levels) else panic("it's not below the dew point")
    base = lift(warmed).first_where(parcel => parcel.is_saturated)?.height
    expect nudges(slack + first_step_error(warmed)).any(
      nudge => (fly(warmed, base, nudge).outcome() is :towers | :escapes) == (tenths >= needed)
    )
  }
}

// A figure can jump when a bubble only just clears a lid, so a percentage wouldn't do. Each has to
// be what the model gives for a bubble that's within `slack` degrees of its own. On 3,000 invented
// days, the page's steps of 100 m accounted for up to 0.0023.
fn expect_same_figures(air: Profile, slack: F64 = 0.005, meters: Int = 1) {
  forecast = Forecast(air)
  path = climb(air, forecast.cloud_base)
  expect ((forecast.cloud_base else path.size) - (cloud_base(air) else path.size)).abs() <= meters
  expect_same_path(forecast, path, slack)
  expect_same_energies(forecast, path, slack)
  expect_same_fate(forecast, air, slack)
  expect_same_warmth(forecast, air, slack)
}

test "the samples' figures are the slow model's" {
  sample = Sample.all[each(0..Sample.all.size)]
  expect_same_figures(sample.readings())
}

test "an invented day's figures are the slow model's" (seed: u32) {
  set_time_limit(120s)
  expect_same_figures(invented_day(seed))
}

test "a bubble that only just coasts through a steep inversion has the slow model's figures" {
  expect_same_figures(profile_of([(0, 21.4, 12.8), (102, 22.4, 15.0)]))
}

test "a day that breaks through in two separate ranges of warmth has the slow model's figures" {
  rows: List<Row> = [
    (0, each(15.0, 22.7, 22.9), 14.1), (2041, 4.0, 3.3), (2258, 2.8, -0.1), (3477, -2.8, -3.4),
  ]
  expect_same_figures(profile_of(rows, elevation: 2549))
}

type Column = List<Temperature> where 1 <= it.size <= 8

// Here the air can change by 3.6 or 18 degrees in any step, and be half as warm as the parcel. So
// each step can have twice the error that `first_step_error` describes, and a cloud base that's
// interpolated within a step can be 1.5 m out.
test "an impossible day, with any temperatures at all, has the slow model's figures" (
  surface: (Temperature, Temperature),
  aloft: Column,
  is_tall: Bool,
) {
  set_time_limit(120s)
  var rows: List<Row> = [(0, max(surface.0, surface.1), min(surface.0, surface.1))]
  for temperature in aloft {
    rows.push((rows.size * if is_tall { 5000 } else { 1000 }, temperature, temperature))
  }

  expect_same_figures(profile_of(rows), slack: if is_tall { 0.05 } else { 0.8 }, meters: 2)
}

test "the invented days have every outcome, and often several updrafts" {
  days = List.filled_by(100, seed => invented_day(u32(seed)))
  for outcome in Outcome.all {
    expect days.count(air => fly(air, cloud_base(air), 0.0).outcome() == outcome) >= 3
  }

  expect days.count(air => updrafts(climb(air, cloud_base(air)), 0.0).size >= 2) >= 10
}

// The air is cold enough that no bubble stalls first.
test "the verdict has the figures' cloud base, however near to it the readings end" (seed: u32) {
  surface = invented_day(seed).surface()
  low: List<Row> = [(0, surface.temperature, surface.dew_point), (1, -120.0, -120.0)]
  base = cloud_base(profile_of(low + [(9000, -120.0, -120.0)])) else panic("no day is that dry")
  for ceiling in max(base - 2, 2)..=base + 2 {
    expect_one_base(Forecast(profile_of(low + [(ceiling, -120.0, -120.0)])))
  }
}

// This needs no model, so it can't share a mistake with one.
test "if a bubble stalls, no air above the readings could have changed that" (seed: u32) {
  day = invented_day(seed)
  for count in 2..day.levels.size {
    lower = Profile.from_levels(day.elevation, day.levels[..count]) else panic("it keeps the rules")
    expect fate_of(lower).breaks_through() or fate_of(lower) == fate_of(day)
  }
}

// A mixed layer is nearly as warm as the bubble, so its cloud often begins with slight warmth.
fn expect_same_cloud(unmixed: Profile, tenths: Int) {
  ground = unmixed.surface().temperature.units
  air = mix(unmixed, Temperature.units(min(ground + tenths, warmest_high(unmixed).units))).readings
  forecast = Forecast(air)
  expect_same_energies(forecast, climb(air, forecast.cloud_base), 0.005)
  expect_same_fate(forecast, air, 0.005)

  // These need no model. Nothing is said to tower, to be held down or to reach higher on 0 J/kg.
  if forecast.rising_energy < 1.0 {
    expect forecast.fate is not :towers(_, _)
    expect forecast.lid_energy is none and forecast.unreached_top() is none
  }
}

test "the samples' afternoons have the slow model's clouds" {
  set_time_limit(120s)
  unmixed = each(Sample.all).readings()
  for tenths in 1..=20 { expect_same_cloud(unmixed, tenths * tenths) }
}

test "an invented day's afternoon has the slow model's cloud" (seed: u32, tenths: u8) {
  set_time_limit(120s)
  expect_same_cloud(invented_day(seed), tenths)
}

// The model's bubble has to break through at the reported high, and to stall at each cooler one.
// mixing.tests checks the mixed readings themselves.
fn expect_same_high(unmixed: Profile) {
  (needed, last) = match high_needed(unmixed) {
    :no_warming(high) | :mixed_to(high) => (high.units, high.units)
    :over_hottest => (601, 600)
    :unknown => (601, warmest_high(unmixed).units)
  }

  for tenths in unmixed.surface().temperature.units..=last {
    mixed = mix(unmixed, Temperature.units(tenths)).readings
    base = lift(mixed).first_where(parcel => parcel.is_saturated)?.height
    expect nudges(0.005)
      .any(nudge => (fly(mixed, base, nudge).outcome() is :towers | :escapes) == (tenths == needed))
  }
}

test "the samples' highs to break through are the slow model's" {
  expect_same_high(Sample.all[each(0..Sample.all.size)].readings())
}

test "an invented day's high to break through is the slow model's" (seed: u32) {
  set_time_limit(120s)
  expect_same_high(invented_day(seed))
}
