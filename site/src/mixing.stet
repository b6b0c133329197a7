// Makes an afternoon out of unmixed readings, by stirring the lowest air up to a forecast high.
//
// Stirred air follows a line that starts at the high, and cools by 9.8° a kilometer. That's worked
// out in whole thousandths of a tenth of a degree, so that ties and halves are exact.
import ./air
import ./profile {
  Degrees, Height, Level, Profile, Temperature, hottest, max_levels, nearest_temperature, to_float,
}

const parts_per_tenth = 1000
const cooling_per_meter = 98

// Moisture is summed in slices that are at most this many meters deep, and across which the dew
// point changes by at most this many degrees.
const deepest_slice = 100.0
const steepest_slice = 1.0

// `top` is the top of the mixed layer, which is 0 if nothing is mixed.
pub data Afternoon { readings: Profile, top: Height }

// The high whose line passes through a level, in parts.
fn high_through(level: Level) -> Int {
  level.temperature.units * parts_per_tenth + level.height * cooling_per_meter
}

// Whether a high's line is no warmer than a level.
fn stops_at(high: Temperature, level: Level) -> Bool {
  high.units * parts_per_tenth <= high_through(level)
}

// The line, written out again for the claims. The high is in tenths.
spec fn is_line_warmer(high: Int, level: Level) -> Bool {
  high * 1000 - 98 * level.height > level.temperature.units * 1000
}

// The warmest high whose layer ends within the readings.
pub fn warmest_high(unmixed: Profile) -> Temperature {
  claim result >= unmixed.levels[0].temperature
  claim any level in unmixed.levels { not is_line_warmer(result.units, level) }
  claim result == 60.0 or every level in unmixed.levels { is_line_warmer(result.units + 1, level) }

  var warmest = unmixed.surface().temperature.units
  for level in unmixed.levels {
    warmest = max(warmest, high_through(level).floor_div(parts_per_tenth))
  }

  Degrees.units(min(warmest, hottest.units))
}

pub fn is_in_range(unmixed: Profile, high: Degrees) -> Bool {
  unmixed.surface().temperature <= high <= warmest_high(unmixed)
}

pub fn mix(unmixed: Profile, high: Temperature) -> Afternoon {
  require is_in_range(unmixed, high)

  // The lowest high mixes nothing, and any other mixes something.
  claim (result.top == 0) == (high == unmixed.levels[0].temperature)
  claim if result.top == 0 { identical(result.readings, unmixed) }
  claim result.readings.levels[0].temperature == high and result.top <= unmixed.highest().height

  // No reading is cooled, moved or removed, and none above the top is changed.
  claim result.readings.elevation == unmixed.elevation
  claim every i, was in unmixed.levels {
    mixed = result.readings.levels
    if was.height <= result.top {
      i < mixed.size and mixed[i].height == was.height and mixed[i].temperature >= was.temperature
    } else {
      mixed[i + mixed.size - unmixed.levels.size] == was
    }
  }

  // The only level that's added is the top.
  claim any level in result.readings.levels { level.height == result.top }
  claim result.readings.levels.size
    == unmixed.levels.size
      + if unmixed.levels.any(level => level.height == result.top) { 0 } else { 1 }

  // Below the top, each level is the line's nearest tenth, with halves going up.
  claim every level in result.readings.levels {
    if level.height < result.top { is_on_line(high, level) }
  }

  claim never panics
  claim terminates

  if high == unmixed.surface().temperature { return Afternoon { readings: unmixed, top: 0 } }
  index = unmixed.levels.find_where(level => stops_at(high, level)) else panic("it's in the range")
  (below, above) = (unmixed.levels[index - 1], unmixed.levels[index])
  height = if unmixed.levels.size < max_levels {
    crossing(high, below, above)
  } else {
    above.height
  }

  (ratio, pressures) = moisture_up_to(unmixed, index, height)
  lower = stirred(unmixed.levels[..index], high, ratio, pressures)
  top = moistened(height, on_curve(below, above, height), ratio, pressures[index])
  readings = with_layer(unmixed, lower, top)
  prove every i, level in readings.levels {
    if level.height < height { i < index and level == lower[i] }
  }

  Afternoon { readings, top: height }
}

// The levels below a layer's top.
fn stirred(levels: [Level], high: Temperature, ratio: F64, pressures: [F64]) -> List<Level> {
  proved require levels.size <= pressures.size and levels.all(level => not stops_at(high, level))
  claim result.size == levels.size
  claim every i, level in result {
    level.height == levels[i].height
      and level.dew_point <= level.temperature
      and level.temperature >= levels[i].temperature
      and is_on_line(high, level)
  }

  claim never panics

  List.filled_by(
    levels.size,
    i => moistened(levels[i].height, on_line(high, levels[i].height), ratio, pressures[i]),
  )
}

// Puts `lower` in place of the lowest levels. `top` replaces the next one, or goes in below it.
fn with_layer(unmixed: Profile, lower: [Level], top: Level) -> Profile {
  proved require 0 < lower.size < unmixed.levels.size
  proved require every i, level in lower {
    level.height == unmixed.levels[i].height and level.dew_point <= level.temperature
  }

  proved require unmixed.levels[lower.size - 1].height
    < top.height
    <= unmixed.levels[lower.size].height
  proved require top.dew_point <= top.temperature
  proved require top.height == unmixed.levels[lower.size].height or unmixed.levels.size < max_levels
  spec added = if top.height == unmixed.levels[lower.size].height { 0 } else { 1 }
  claim result.elevation == unmixed.elevation and result.levels.size == unmixed.levels.size + added
  claim every i, level in lower { result.levels[i] == level }
  claim result.levels[lower.size] == top
  claim every i in lower.size + 1..result.levels.size {
    result.levels[i] == unmixed.levels[i - added]
  }

  claim never panics

  kept = if top.height == unmixed.levels[lower.size].height { lower.size + 1 } else { lower.size }
  levels = lower + [top] + unmixed.levels[kept..]
  Profile.from_levels(unmixed.elevation, levels) else panic("mixing keeps the rules")
}

spec fn is_on_line(high: Temperature, level: Level) -> Bool {
  -500 < level.temperature.units * 1000 - (high.units * 1000 - 98 * level.height) <= 500
}

// Whether the line is warmer than the curve that runs straight between two levels.
spec fn is_line_warmer_between(high: Temperature, below: Level, above: Level, height: Int) -> Bool {
  curve = below.temperature.units * (above.height - height)
    + above.temperature.units * (height - below.height)
  (high.units * 1000 - 98 * height) * (above.height - below.height) > curve * 1000
}

// The first whole meter between two levels at which the line is no warmer than the curve.
fn crossing(high: Temperature, below: Level, above: Level) -> Height {
  require below.height < above.height and not stops_at(high, below) and stops_at(high, above)
  claim below.height < result <= above.height
  claim never panics
  claim is_line_warmer_between(high, below, above, result - 1)
  claim not is_line_warmer_between(high, below, above, result)

  gap = high.units * parts_per_tenth - high_through(below)
  closing = high_through(above) - high_through(below)
  prove 0 < gap * (above.height - below.height) <= closing * (above.height - below.height)
  below.height + (gap * (above.height - below.height)).ceil_div(closing)
}

fn on_line(high: Temperature, height: Height) -> Degrees {
  nearest_tenth(high.units * parts_per_tenth - height * cooling_per_meter, parts_per_tenth)
}

fn on_curve(below: Level, above: Level, height: Height) -> Temperature {
  require below.height < height <= above.height
  claim if height == above.height { result == above.temperature }
  claim never panics

  change = (above.temperature - below.temperature).units * (height - below.height)
  below.temperature + nearest_tenth(change, above.height - below.height)
}

// Halves go up, below zero too.
fn nearest_tenth(parts: Int, per_tenth: Int) -> Degrees {
  Degrees.units((2 * parts + per_tenth).floor_div(2 * per_tenth))
}

fn moistened(height: Height, temperature: Temperature, ratio: F64, pressure: F64) -> Level {
  dew_point = min(nearest_temperature(air.dew_point(ratio, pressure)), temperature)
  Level { height, temperature, dew_point }
}

// Returns the mean mixing ratio from the ground to `top`, and the pressures at the `count` levels
// below it and then at the top itself.
fn moisture_up_to(unmixed: Profile, count: Size, top: Height) -> (F64, List<F64>) {
  proved require count < unmixed.levels.size
    and every i in 0..count { unmixed.levels[i].height < top }
  claim result.1.size == count + 1
  claim never panics

  var pressure = air.standard_pressure(F64(unmixed.elevation)), total = 0.0
  var pressures: List<F64> = [pressure]
  for i in 0..count {
    (below, above) = (unmixed.levels[i], unmixed.levels[i + 1])
    end = min(above.height, top)
    warming = below.toward(above, :temperature, end) - to_float(below.temperature)
    moistening = below.toward(above, :dew_point, end) - to_float(below.dew_point)
    depth = F64(end - below.height)
    slices = max(depth / deepest_slice, moistening.abs() / steepest_slice).ceil()
    for slice in 0..slices.to_int_clamped() {
      share = (F64(slice) + 0.5) / slices
      higher =
        air.pressure_above(pressure, depth / slices, to_float(below.temperature) + share * warming)
      dew_point = to_float(below.dew_point) + share * moistening
      total += air.mixing_ratio(dew_point, (pressure * higher).sqrt()) * depth / slices
      pressure = higher
    }

    pressures.push(pressure)
  }

  (total / F64(top), pressures)
}
