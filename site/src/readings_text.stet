// Readings as text, with a line for each level from the ground up. A line has the height above the
// sea, the temperature and the dew point.
import ./profile { Degrees, Elevation, Level, Profile, Temperature, max_height, max_levels }

pub table Problem  | message: Str {
  wrong_units      | "Heights have to be in meters, and temperatures in °C."
  missing_reading  | "A reading is missing here."
  wrong_cell_count | "Give three numbers: the height, the temperature and the dew point."
  bad_height       | "A height has to be in whole meters, and within 40 km of the ground."
  bad_ground       | "The first reading is the ground, which has to be from -500 to 6,000 m."
  bad_temperature  | "Temperatures have to be from -120 to 60 °C, with one decimal at most."
  too_moist        | "The dew point can't be above the temperature."
  out_of_order     | "Each reading has to be higher than the one before."
  too_few          | "Give at least two readings."
  too_many         | "The chart has room for 200 readings. Keep those where a curve bends."
}

pub data Unreadable { problem: Problem, line: Int? }

pub fn write_readings(profile: Profile) -> Text {
  var text = "height_m,temperature_c,dew_point_c\n"
  for level in profile.levels {
    text.add("{profile.elevation + level.height},{level.temperature},{level.dew_point}\n")
  }

  text
}

// Nothing is rounded, sorted or skipped, so the profile has exactly the readings that were given.
pub fn parse_readings(text: Str) -> Profile {
  var reader = Reader {}
  for index, line in text.lines() {
    reader.read(line) catch problem { fail Unreadable { problem, line: index + 1 } }
  }

  if reader.levels.size < 2 { fail Unreadable { problem: :too_few, line: none } }
  Profile.from_levels(reader.elevation, reader.levels) else panic("each line was checked")
}

fn cells_of(line: Str) -> List<Str> {
  if line.has(',') { line.split(',').list().map(cell => cell.trim()) } else { line.words().list() }
}

fn is_heading(line: Str) -> Bool { not line.bytes.any(byte => byte.is_digit()) }

// Refuses a heading that changes what the readings below it mean. A word is a whole run of the
// letters a to z, so "height_ft" has two and "°F" has one.
fn check_heading(line: Str) {
  var letters = ""
  for char in line.lower_ascii().chars {
    letters.push_char(if char is 'a'..='z' { char } else { ' ' })
  }

  words = letters.words().list()
  if words.any(word => word is "ft" | "feet" | "km" | "f" | "degf" | "fahrenheit") {
    fail Problem.wrong_units
  }

  if words.has("nan") { fail Problem.missing_reading }
}

type Reader { elevation: Elevation = 0, levels: List<Level> = [] }

fn Reader.read(edit self, line: Str) {
  if line.is_blank() { return }
  if @levels.is_empty() and is_heading(line) { check_heading(line) } else { @add(cells_of(line)) }
}

fn Reader.add(edit self, cells: [Str]) {
  [height_cell, temperature_cell, dew_point_cell] = cells else fail Problem.wrong_cell_count
  altitude = parse_altitude(height_cell)
  if @levels.last() is some(below) {
    if altitude <= @elevation + below.height { fail Problem.out_of_order }
  } else {
    @elevation = Elevation.of(altitude) else fail Problem.bad_ground
  }

  if altitude > @elevation + max_height { fail Problem.bad_height }
  (temperature, dew_point) =
    (parse_temperature(temperature_cell), parse_temperature(dew_point_cell))
  if dew_point > temperature { fail Problem.too_moist }
  if @levels.size == max_levels { fail Problem.too_many }
  @levels.push(Level { height: altitude - @elevation, temperature, dew_point })
}

// Programs write a whole number as "350.0".
fn parse_altitude(cell: Str) -> Int {
  (whole, decimals) = cell.cut('.')
  if decimals is some(digits) and (digits.is_empty() or digits.bytes.any(digit => digit != '0')) {
    fail Problem.bad_height
  }

  whole.to_int() else fail Problem.bad_height
}

fn parse_temperature(cell: Str) -> Temperature {
  degrees = Degrees.read(cell) else fail Problem.bad_temperature
  Temperature.of(degrees) else fail Problem.bad_temperature
}
