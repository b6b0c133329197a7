import ./helpers { Row, levels_of, mended_profile, profile_of }
import ./samples { Sample }

fn three_levels() -> Profile {
  profile_of([(0, 20.0, 15.0), (1000, 12.0, 8.0), (3000, -1.1, -9.0)])
}

test "levels that break a rule aren't a profile" {
  expect Profile.from_levels(0, []) is none
  expect Profile.from_levels(0, levels_of([(0, 9.0, 5.0)])) is none
  expect Profile.from_levels(0, levels_of([(10, 9.0, 5.0), (20, 9.0, 5.0)])) is none
  expect Profile.from_levels(0, levels_of([(0, 9.0, 5.0), (0, 9.0, 5.0)])) is none
  expect Profile.from_levels(0, levels_of([(0, 9.0, 5.0), (20, 9.0, 9.1)])) is none
  expect Profile.from_levels(0, levels_of([(0, 9.0, 5.0), (1, 9.0, 9.0)])) is not none
}

test "cooling the air past its dew point takes the dew point along" {
  var air = three_levels()
  air.set(1, :temperature, 5.5)
  expect air.levels[1] == Level { height: 1000, temperature: 5.5, dew_point: 5.5 }
}

test "a dew point stops at the temperature" {
  var air = three_levels()
  air.set(1, :dew_point, 30.0)
  expect air.levels[1] == Level { height: 1000, temperature: 12.0, dew_point: 12.0 }
}

test "a level stops short of its neighbors" {
  (wanted, reached) = each((1500, 1500), (3000, 2999), (99_999, 2999), (0, 1), (-5, 1))
  var air = three_levels()
  air.move(1, wanted)
  expect air.levels[1].height == reached
}

test "a new level is halfway up, and removing it leaves the others" {
  var air = three_levels()
  air.add_above(1)
  expect air.levels[2] == Level { height: 2000, temperature: 5.4, dew_point: -0.5 }
  air.remove(2)
  expect air == three_levels()
}

test "there's no room above the top, between adjacent meters or in a full profile" {
  air = profile_of([(0, 9.0, 5.0), (1, 9.0, 5.0), (3, 9.0, 5.0)])
  expect not air.has_room_above(0) and air.has_room_above(1) and not air.has_room_above(2)
  expect not profile_of(List.filled_by(200, i => (i * 10, 9.0, 5.0))).has_room_above(0)
}

test "a shift moves the inner levels, and the opposite one brings them back" {
  lifted = profile_of([(0, 20.0, 15.0), (1100, 11.0, 7.8), (3000, -1.1, -9.0)])
  sunk = profile_of([(0, 20.0, 15.0), (900, 13.0, 8.2), (3000, -1.1, -9.0)])
  expect three_levels().shifted(:lift) == lifted and lifted.shifted(:sink) == three_levels()
  expect three_levels().shifted(:sink) == sunk and sunk.shifted(:lift) == three_levels()
}

test "a lift that saturates the air takes the dew point down with the temperature" {
  lifted = Sample.loaded_gun.readings().shifted(:lift).shifted(:lift)
  expect lifted.levels[2] == Level { height: 1400, temperature: 14.0, dew_point: 14.0 }
}

test "shifted degrees stop at -120 and 60" {
  air = profile_of([(0, 9.0, 5.0), (500, 59.9, 59.9), (900, -119.5, -119.9), (2000, 9.0, 5.0)])
  expect air.shifted(:lift).levels[1..3] == levels_of([(600, 58.9, 58.9), (1000, -120.0, -120.0)])
  expect air.shifted(:sink).levels[1..3] == levels_of([(400, 60.0, 60.0), (800, -118.5, -119.7)])
}

test "levels with no room stop a meter apart, and the rest go the whole way" {
  air = profile_of([0, 30, 100, 101, 500, 899, 900, 950, 1000].map(height => (height, 9.0, 5.0)))
  (lifted, sunk) = (air.shifted(:lift).levels, air.shifted(:sink).levels)
  expect lifted.map(it => it.height) == [0, 130, 200, 201, 600, 997, 998, 999, 1000]
  expect sunk.map(it => it.height) == [0, 1, 2, 3, 400, 799, 800, 850, 1000]
  expect lifted[7].temperature == 8.0 and sunk[1].temperature == 10.0
}

test "there's room to shift a level that ends a meter from either end" {
  (height, lift, sink) =
    each((100, true, false), (101, true, true), (899, true, true), (900, false, true))
  air = profile_of([(0, 9.0, 5.0), (height, 9.0, 5.0), (1000, 9.0, 5.0)])
  expect air.has_room_to(:lift) == lift and air.has_room_to(:sink) == sink
}

test "there's nothing to shift with two levels, or with everything at its limit" {
  expect not profile_of([(0, 20.0, 10.0), (1000, 12.0, 4.0)]).can_shift(each(Shift.all))
  air = profile_of([(0, 9.0, 5.0), (1, 60.0, 60.0), (1000, 9.0, 5.0)])
  expect air.can_shift(:lift) and not air.can_shift(:sink)
}

// README.md's rule, with each level on its own. One needs a meter for each that's beyond it.
fn plainly_shifted(levels: [Level], is_lift: Bool) -> List<Level> {
  (last, sign) = (levels.size - 1, if is_lift { 1 } else { -1 })
  List.filled_by(levels.size, i => {
    was = levels[i]
    if i == 0 or i == last { return was }
    tenths = (was.temperature.units - 10 * sign).clamp(-1200, 600)
    Level {
      height: (was.height + 100 * sign).clamp(i, levels[last].height - (last - i)),
      temperature: Degrees.units(tenths),
      dew_point: Degrees.units((was.dew_point.units - 2 * sign).clamp(-1200, tenths)),
    }
  })
}

test "any run of shifts matches a plain model, however crowded the levels are" (
  first: Row,
  second: Row,
  others: List<Row>,
  shifts: List<Shift>,
) {
  ceiling = each(300, max_height + 1)
  rows: List<Row> = ([second] + others).map(row => (row.0 % ceiling, row.1, row.2))
  var air = mended_profile(first, rows[0], rows[1..])
  for shift in shifts {
    expected = plainly_shifted(air.levels, shift == :lift)
    air.shift(shift)
    expect air.levels == expected
  }
}

expect nearest_temperature(-3.26) == -3.3
expect nearest_temperature(500.0) == 60.0
