import ./profile { Height, Level, Profile, Temperature }

// A height, a temperature and a dew point.
pub type Row = (Height, Temperature, Temperature)

pub fn levels_of(rows: [Row]) -> List<Level> {
  rows.map(((height, temperature, dew_point)) => Level { height, temperature, dew_point })
}

// The ground is at sea level.
pub fn profile_of(rows: [Row]) -> Profile {
  Profile.from_levels(0, levels_of(rows)) else panic("the test's rows aren't a profile")
}

// Makes a profile out of any generated rows, by sorting them and mending what breaks a rule.
pub fn mended_profile(first: Row, second: Row, others: [Row]) -> Profile {
  var rows: List<Row> = [(0, first.1, first.2), (max(second.0, 1), second.1, second.2)]
  for row in others {
    if rows.size < 200 and rows.all(kept => kept.0 != row.0) { rows.push(row) }
  }

  profile_of(rows.sorted().map(((height, a, b)) => (height, max(a, b), min(a, b))))
}
