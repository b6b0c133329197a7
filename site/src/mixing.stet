// Makes an afternoon out of unmixed readings, by stirring the lowest air up to a forecast high.
//
// Stirred air follows a line that starts at the high, and cools by 9.8° a kilometer. That's worked
// out in whole thousandths of a tenth of a degree, so that ties and halves are exact.
import ./air
import ./profile {
  Degrees, Height, Level, Profile, Temperature, hottest, max_levels, nearest_temperature, to_float,
}

const parts_per_tenth = 1000
const cooling_per_meter = 98

// Moisture is summed in slices that are at most this many meters deep, and across which the dew
// point changes by at most this many degrees.
const deepest_slice = 100.0
const steepest_slice = 1.0

// `top` is the top of the mixed layer, which is 0 if nothing is mixed.
pub data Afternoon { readings: Profile, top: Height }

// The high whose line passes through a level, in parts.
fn high_through(level: Level) -> Int {
  level.temperature.units * parts_per_tenth + level.height * cooling_per_meter
}

// Whether a high's line is no warmer than a level.
fn stops_at(high: Temperature, level: Level) -> Bool {
  high.units * parts_per_tenth <= high_through(level)
}

// The warmest high whose layer ends within the readings.
pub fn warmest_high(unmixed: Profile) -> Temperature {
  var warmest = unmixed.surface().temperature.units
  for level in unmixed.levels {
    warmest = max(warmest, high_through(level).floor_div(parts_per_tenth))
  }

  Degrees.units(min(warmest, hottest.units))
}

pub fn is_in_range(unmixed: Profile, high: Degrees) -> Bool {
  unmixed.surface().temperature <= high <= warmest_high(unmixed)
}

pub fn mix(unmixed: Profile, high: Temperature) -> Afternoon {
  require is_in_range(unmixed, high)

  if high == unmixed.surface().temperature { return Afternoon { readings: unmixed, top: 0 } }
  index = unmixed.levels.find_where(level => stops_at(high, level)) else panic("it's in the range")
  (below, above) = (unmixed.levels[index - 1], unmixed.levels[index])
  height = if unmixed.levels.size < max_levels {
    crossing(high, below, above)
  } else {
    above.height
  }

  (ratio, pressures) = moisture_up_to(unmixed, index, height)

  var levels = List<Level>()
  for i, level in unmixed.levels[..index] {
    levels.push(moistened(level.height, on_line(high, level.height), ratio, pressures[i]))
  }

  levels.push(moistened(height, on_curve(below, above, height), ratio, pressures[index]))
  levels.extend(unmixed.levels[if height == above.height { index + 1 } else { index }..])
  readings = Profile.from_levels(unmixed.elevation, levels) else panic("mixing keeps the rules")
  Afternoon { readings, top: height }
}

// The first whole meter between two levels at which the line is no warmer than the curve.
fn crossing(high: Temperature, below: Level, above: Level) -> Height {
  require below.height < above.height and not stops_at(high, below) and stops_at(high, above)

  gap = high.units * parts_per_tenth - high_through(below)
  closing = high_through(above) - high_through(below)
  below.height + (gap * (above.height - below.height)).ceil_div(closing)
}

fn on_line(high: Temperature, height: Height) -> Degrees {
  nearest_tenth(high.units * parts_per_tenth - height * cooling_per_meter, parts_per_tenth)
}

fn on_curve(below: Level, above: Level, height: Height) -> Temperature {
  require below.height < height <= above.height

  change = (above.temperature - below.temperature).units * (height - below.height)
  below.temperature + nearest_tenth(change, above.height - below.height)
}

// Halves go up, below zero too.
fn nearest_tenth(parts: Int, per_tenth: Int) -> Degrees {
  Degrees.units((2 * parts + per_tenth).floor_div(2 * per_tenth))
}

fn moistened(height: Height, temperature: Temperature, ratio: F64, pressure: F64) -> Level {
  dew_point = min(nearest_temperature(air.dew_point(ratio, pressure)), temperature)
  Level { height, temperature, dew_point }
}

// Returns the mean mixing ratio from the ground to `top`, and the pressures at the `count` levels
// below it and then at the top itself.
fn moisture_up_to(unmixed: Profile, count: Size, top: Height) -> (F64, List<F64>) {
  var pressure = air.standard_pressure(F64(unmixed.elevation)), total = 0.0
  var pressures: List<F64> = [pressure]
  for i in 0..count {
    (below, above) = (unmixed.levels[i], unmixed.levels[i + 1])
    end = min(above.height, top)
    warming = below.toward(above, :temperature, end) - to_float(below.temperature)
    moistening = below.toward(above, :dew_point, end) - to_float(below.dew_point)
    depth = F64(end - below.height)
    slices = max(depth / deepest_slice, moistening.abs() / steepest_slice).ceil()
    for slice in 0..slices.to_int_clamped() {
      share = (F64(slice) + 0.5) / slices
      higher =
        air.pressure_above(pressure, depth / slices, to_float(below.temperature) + share * warming)
      dew_point = to_float(below.dew_point) + share * moistening
      total += air.mixing_ratio(dew_point, (pressure * higher).sqrt()) * depth / slices
      pressure = higher
    }

    pressures.push(pressure)
  }

  (total / F64(top), pressures)
}
