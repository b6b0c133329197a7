import ./profile { Height, Level, Profile, Temperature }

// A height, a temperature and a dew point.
pub type Row = (Height, Temperature, Temperature)

pub fn levels_of(rows: [Row]) -> List<Level> {
  rows.map(((height, temperature, dew_point)) => Level { height, temperature, dew_point })
}

// The ground is at sea level.
pub fn profile_of(rows: [Row]) -> Profile {
  Profile.from_levels(0, levels_of(rows)) else panic("the test's rows aren't a profile")
}
