// A slow, plain version of the mixing, from README.md's rules. It shares no code with the page's,
// and tries each meter in turn. Temperatures are in tenths of a degree.
import ./profile { Level, Profile }

// A dew point isn't rounded, and is in degrees.
pub data Mixed { height: Int, tenths: Int, dew_point: F64 }

fn around(unmixed: Profile, height: Int) -> (Level, Level) {
  var index = 1
  while unmixed.levels[index].height < height { index += 1 }
  (unmixed.levels[index - 1], unmixed.levels[index])
}

// The temperature curve, as an exact fraction.
fn curve_at(unmixed: Profile, height: Int) -> (Int, Int) {
  (below, above) = around(unmixed, height)
  weighted = below.temperature.units * (above.height - height)
    + above.temperature.units * (height - below.height)
  (weighted, above.height - below.height)
}

fn line_at(high: Int, height: Int) -> (Int, Int) { (high * 1000 - 98 * height, 1000) }

fn rounded(fraction: (Int, Int)) -> Int {
  (whole, rest) = (fraction.0.floor_div(fraction.1), fraction.0.floor_mod(fraction.1))
  if rest * 2 >= fraction.1 { whole + 1 } else { whole }
}

// Returns none if the top is above the readings.
pub fn slow_top(unmixed: Profile, high: Int) -> Int? {
  for height in 0..=unmixed.levels[unmixed.levels.size - 1].height {
    (line, curve) = (line_at(high, height), curve_at(unmixed, height))
    if line.0 * curve.1 > curve.0 * line.1 { continue }
    if unmixed.levels.size < 200 { return height }
    return unmixed.levels.first_where(level => level.height >= height)?.height
  }

  none
}

fn vapor_pressure(dew_point: F64) -> F64 { 6.112 * (17.67 * dew_point / (dew_point + 243.5)).exp() }

// Found by halving, so that it needs no inverse of the formula.
fn dew_point_for(ratio: F64, pressure: F64) -> F64 {
  var low = -120.0, high = 60.0
  for _ in 0..40 {
    middle = (low + high) / 2.0
    vapor = vapor_pressure(middle)
    if 0.622 * vapor < ratio * (pressure - vapor) { low = middle } else { high = middle }
  }

  low
}

// The mean mixing ratio, and the pressure at each meter. A meter where the dew point changes fast
// is cut into a hundred pieces.
fn column(unmixed: Profile, top: Int) -> (F64, List<F64>) {
  var pressure = 1013.25 * (1.0 - 0.0065 * F64(unmixed.elevation) / 288.15).pow(5.25588)
  var pressures: List<F64> = [pressure], total = 0.0
  for height in 1..=top {
    (below, above) = around(unmixed, height)
    pieces = if above.height - below.height < 200 { 100 } else { 1 }
    for piece in 0..pieces {
      place = F64(height - 1) + (F64(piece) + 0.5) / F64(pieces)
      share = (place - F64(below.height)) / F64(above.height - below.height)
      air = F64(below.temperature.units) * (1.0 - share) + F64(above.temperature.units) * share
      dew = F64(below.dew_point.units) * (1.0 - share) + F64(above.dew_point.units) * share
      vapor = vapor_pressure(dew / 10.0)
      total += 0.622 * vapor / max(pressure - vapor, 0.0) / F64(pieces)
      pressure *= (-9.80665 / F64(pieces) / (287.04 * (air / 10.0 + 273.15))).exp()
    }

    pressures.push(pressure)
  }

  (total / F64(top), pressures)
}

// The levels of a layer that has some depth, with its top.
pub fn slow_layer(unmixed: Profile, high: Int, top: Int) -> List<Mixed> {
  (ratio, pressures) = column(unmixed, top)
  heights = unmixed.levels.map(level => Int(level.height)).filter(height => height < top) + [top]
  heights.map(height => {
    tenths = rounded(if height < top { line_at(high, height) } else { curve_at(unmixed, height) })
    dew_point = min(dew_point_for(ratio, pressures[height]), F64(tenths) / 10.0)
    Mixed { height, tenths, dew_point }
  })
}
