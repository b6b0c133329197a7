import ./helpers { Row, invented_day, levels_of, mended_profile, profile_of }
import ./samples { Sample }
import ./slow_mixing { slow_layer, slow_top }

// The layer and the range.

test "Loaded gun at 34.0 gains a level at the top of its layer, and keeps those above" {
  morning = Sample.loaded_gun.readings()
  afternoon = mix(morning, 34.0)

  // The ground's dew point only just rounds down. The slow model makes it 17.549.
  layer: List<Row> = [
    (0, 34.0, 17.5), (400, 30.1, 16.8), (1200, 22.2, 15.4), (1600, 18.3, 14.6), (1627, 18.1, 14.6),
  ]
  expect afternoon.top == 1627
  expect afternoon.readings.levels == levels_of(layer) + morning.levels[4..]
}

test "a cooler high mixes less, and a dew point stops at its temperature" {
  morning = Sample.loaded_gun.readings()
  at_30: List<Row> = [(0, 30.0, 18.6), (400, 26.1, 17.9), (1200, 18.2, 16.4), (1347, 16.8, 16.1)]
  at_28: List<Row> = [(0, 28.0, 18.9), (400, 24.1, 18.2), (1200, 16.2, 16.2), (1216, 16.1, 16.1)]
  expect mix(morning, 30.0).readings.levels == levels_of(at_30) + morning.levels[3..]
  expect mix(morning, 28.0).readings.levels == levels_of(at_28) + morning.levels[3..]
  expect mix(morning, 26.5) == Afternoon { readings: morning, top: 0 }
}

test "no level is added where there is one" {
  afternoon = mix(Sample.desert.readings(), 33.4)
  expect afternoon.top == 3000 and afternoon.readings.levels.size == 12
}

test "the range ends where the layer would leave the readings, or at 60" {
  burst = Sample.early_burst.readings()
  afternoon = mix(burst, 43.0)
  expect warmest_high(burst) == 43.0
  expect afternoon.top == 6000 and afternoon.readings.levels.size == 9
  expect afternoon.readings.highest()
    == Level { height: 6000, temperature: -15.8, dew_point: -15.8 }
  expect warmest_high(profile_of([(0, 30.0, 5.0), (1000, 19.0, 0.0)])) == 30.0
  expect warmest_high(Sample.loaded_gun.readings()) == 60.0
}

// Levels that are 50 m apart, with both curves 0.3 degrees cooler at each.
fn crowded(count: Int) -> Profile {
  profile_of(
    List.filled_by(count, i => (i * 50, Degrees.units(200 - 3 * i), Degrees.units(100 - 3 * i)))
  )
}

test "with no room for a level, the top is the next reading up" {
  (count, top, temperature) = each((200, 1350, "11.9"), (199, 1316, "12.1"))
  afternoon = mix(crowded(count), 25.0)
  levels = afternoon.readings.levels
  expect afternoon.top == top and levels.size == 200
  expect levels[26].height == 1300 and levels[26].temperature == 12.3
  expect levels[27].height == top and "{levels[27].temperature}" == temperature
}

// Odd readings.

test "halves go up, on the line and on the curve, and below zero too" {
  // The line is 2.45 degrees cooler at 250 m.
  cold = profile_of([(0, -20.0, -30.0), (250, -20.0, -30.0), (3000, -20.0, -30.0)])
  expect mix(cold, -10.0).readings.levels[1].temperature == -12.4
  expect mix(cold, 5.0).readings.levels[1].temperature == 2.6

  // The top is at 97 m, halfway between two readings that are a tenth apart.
  cases: List<(Temperature, Temperature, Temperature)> = [(-4.9, -4.0, -4.9), (-5.1, -4.1, -5.0)]
  for (upper, high, middle) in cases {
    halved = mix(profile_of([(0, -5.0, -9.0), (194, upper, -9.0)]), high)
    expect halved.top == 97 and halved.readings.levels[1].temperature == middle
  }
}

test "the layer ends at the first lid, and the range at the strongest, even if it's not the top" {
  lidded = profile_of([(0, 20.0, 5.0), (500, 20.0, 5.0), (1000, 5.0, 0.0), (2000, 0.0, -5.0)])
  expect warmest_high(lidded) == 24.9 and mix(lidded, 24.9).top == 500
}

test "a dew point stops at the coldest that a reading can be" {
  dry = profile_of([(0, -100.0, -120.0), (9000, -100.0, -120.0)])
  expect mix(dry, -20.0).readings.levels[1].dew_point == -120.0
}

test "a dew point above the boiling point saturates the layer" {
  low: List<Row> = List.filled_by(199, i => (i, 20.0, 0.0))
  afternoon = mix(profile_of(low + [(40_000, 60.0, 60.0)]), 30.0)
  expect afternoon.readings.levels[..199].all(level => level.dew_point == level.temperature)
}

// The slow model.

// `pick` chooses a high from the range. A dew point may be 0.05 out by rounding, and 0.02 more by
// the page's slices.
fn expect_slow_mixing(unmixed: Profile, pick: Int) {
  (coolest, warmest) = (unmixed.surface().temperature.units, warmest_high(unmixed).units)
  expect slow_top(unmixed, warmest) is not none
  expect warmest == 600 or slow_top(unmixed, warmest + 1) is none

  for high in [warmest, coolest + pick % (warmest - coolest + 1)] {
    afternoon = mix(unmixed, Degrees.units(high))
    expect slow_top(unmixed, high) == afternoon.top
    if afternoon.top == 0 {
      expect afternoon.readings == unmixed
      continue
    }

    (levels, layer) = (afternoon.readings.levels, slow_layer(unmixed, high, afternoon.top))
    expect levels[layer.size..] == unmixed.levels.filter(level => level.height > afternoon.top)
    for i, wanted in layer {
      expect levels[i].height == wanted.height and levels[i].temperature.units == wanted.tenths
      expect to_float(levels[i].dew_point).is_near(wanted.dew_point, 0.07)
    }
  }
}

test "the samples, and crowded readings, mix as the slow model does" (pick: u16) {
  set_time_limit(120s)
  days = Sample.all.map(sample => sample.readings()) + [crowded(199), crowded(200)]
  expect_slow_mixing(days[pick % 8], pick / 8)
}

test "an invented day mixes as the slow model does" (seed: u32, pick: u16) {
  set_time_limit(120s)
  expect_slow_mixing(invented_day(seed), pick)
}

test "any readings at all mix as the slow model does" (
  first: Row,
  second: Row,
  others: List<Row>,
  pick: u16,
) {
  set_time_limit(120s)
  expect_slow_mixing(mended_profile(first, second, others), pick)
}
