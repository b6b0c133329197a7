import random
import ./profile { Elevation, Height, Level, Profile, Temperature, nearest_temperature }

// A height, a temperature and a dew point.
pub type Row = (Height, Temperature, Temperature)

pub fn levels_of(rows: [Row]) -> List<Level> {
  rows.map(((height, temperature, dew_point)) => Level { height, temperature, dew_point })
}

pub fn profile_of(rows: [Row], elevation: Elevation = 0) -> Profile {
  Profile.from_levels(elevation, levels_of(rows)) else panic("the test's rows aren't a profile")
}

// Makes a profile out of any generated rows, by sorting them and mending what breaks a rule.
pub fn mended_profile(first: Row, second: Row, others: [Row], elevation: Elevation = 0) -> Profile {
  var rows: List<Row> = [(0, first.1, first.2), (max(second.0, 1), second.1, second.2)]
  for row in others {
    if rows.size < 200 and rows.all(kept => kept.0 != row.0) { rows.push(row) }
  }

  profile_of(
    rows.sorted().map(((height, a, b)) => (height, max(a, b), min(a, b))),
    elevation: elevation,
  )
}

// A day that could happen, from arctic to tropical, with any number of lids.
pub fn invented_day(seed: u32) -> Profile {
  var dice = random.new(seed)
  var height = 0, temperature = 45.0 - 75.0 * dice.float() * dice.float()
  var levels = List<Level>()
  for _ in 0..2 + dice.below(14) {
    dryness = max(30.0 * dice.float() * dice.float() - 0.5, 0.0)
    levels.push(Level {
      height,
      temperature: nearest_temperature(temperature),
      dew_point: nearest_temperature(temperature - dryness),
    })

    is_lid = dice.below(4) == 0
    depth = 20 + dice.below(if is_lid { 600 } else { 2400 })
    cooling_per_km = if is_lid { -15.0 * dice.float() } else { 4.0 + 7.0 * dice.float() }
    height += depth
    temperature -= cooling_per_km * F64(depth) / 1000.0
  }

  Profile.from_levels(dice.below(4000) - 400, levels) else panic("the levels keep the rules")
}
