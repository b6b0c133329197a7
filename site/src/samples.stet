// Sample soundings. They're invented, and each is shaped like a textbook kind of day.
import ./profile { Elevation, Height, Level, Profile, Temperature }

pub table Sample | title: Str       | story: Str {
  loaded_gun     | "Loaded gun"     | "Muggy air lies under a warm lid, with cold air far above. Warm the ground until the lid breaks."
  fair_weather   | "Fair weather"   | "Small clouds flatten against a deep layer of warm air. Cool that layer and see them grow."
  tropical       | "Tropical coast" | "The air is moist all the way up, with hardly a lid. Dry the surface air to stop the storm."
  desert         | "High desert"    | "The air is so dry that a bubble has to climb for kilometers before it makes a cloud."
  winter_fog     | "Winter fog"     | "Cold, saturated air is pooled under warmer air. Warm the ground to burn off the fog."
  early_burst    | "Early burst"    | "The balloon burst at 6 km, so nobody knows what the air is like above that."
}

// Each row is a height above the ground, a temperature and a dew point. A saved desk is only read
// if its samples' mornings match these, so add a new sample rather than change one.
//
// reference/forecast.py reads its days from this function's text, so keep to plain numbers.
pub fn Sample.readings(self) -> Profile {
  match self {
    :loaded_gun => profile_at(360, [
      (0, 26.5, 20.0), (400, 22.4, 18.8), (1200, 16.0, 15.2), (1600, 18.2, 6.0),
      (2200, 15.0, 1.2), (3000, 8.9, -4.8), (4200, -0.8, -13.5), (5600, -11.4, -24.0),
      (7200, -23.6, -36.2), (9000, -37.8, -48.5), (11_500, -56.2, -65.0), (13_500, -60.4, -73.0),
      (16_000, -61.5, -80.0),
    ])
    :fair_weather => profile_at(120, [
      (0, 22.0, 13.0), (400, 17.6, 11.4), (1000, 11.9, 9.2), (1900, 4.9, 2.6),
      (2400, 8.4, -8.0), (3300, 4.6, -14.5), (4500, -2.4, -20.0), (6000, -12.0, -29.0),
      (8000, -26.2, -41.0), (10_000, -41.0, -54.0), (12_000, -54.5, -67.0), (14_000, -56.0, -74.0),
    ])
    :tropical => profile_at(10, [
      (0, 29.5, 24.0), (400, 25.6, 22.6), (1000, 21.4, 19.0), (1800, 16.8, 13.8),
      (3000, 10.2, 6.0), (4400, 2.4, -2.6), (5900, -5.8, -12.0), (7600, -16.2, -24.0),
      (9700, -31.0, -40.0), (12_400, -53.0, -62.0), (14_200, -66.8, -75.0), (16_400, -77.5, -85.0),
      (18_000, -74.0, -88.0),
    ])
    :desert => profile_at(1400, [
      (0, 24.0, 4.0), (400, 26.2, 2.4), (1100, 21.0, 0.6), (2000, 13.0, -1.5),
      (3000, 4.0, -4.0), (4000, -4.8, -8.2), (5200, -13.2, -19.0), (6800, -24.4, -34.0),
      (8600, -37.6, -48.0), (10_800, -52.0, -63.0), (12_400, -57.0, -71.0), (14_000, -59.0, -77.0),
    ])
    :winter_fog => profile_at(200, [
      (0, -2.0, -2.0), (250, -2.6, -2.6), (600, 4.8, -3.5), (1200, 4.0, -9.0),
      (2100, -0.6, -15.0), (3200, -7.0, -21.5), (4600, -16.0, -30.0), (6200, -27.0, -39.5),
      (8000, -40.0, -51.0), (10_000, -53.5, -63.0), (12_000, -56.0, -71.0),
    ])
    :early_burst => profile_at(250, [
      (0, 28.0, 19.0), (350, 24.4, 17.6), (800, 20.2, 16.0), (1400, 15.6, 12.4),
      (2200, 10.4, 5.5), (3100, 4.2, -2.0), (4000, -2.2, -9.6), (5000, -9.0, -17.0),
      (6000, -15.8, -25.0),
    ])
  }
}

fn profile_at(elevation: Elevation, rows: [(Height, Temperature, Temperature)]) -> Profile {
  levels = rows.map(((height, temperature, dew_point)) => Level { height, temperature, dew_point })
  Profile.from_levels(elevation, levels) else panic("a sample breaks a profile's rules")
}
