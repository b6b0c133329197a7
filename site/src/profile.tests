import ./helpers { levels_of, profile_of }

fn three_levels() -> Profile {
  profile_of([(0, 20.0, 15.0), (1000, 12.0, 8.0), (3000, -1.1, -9.0)])
}

test "levels that break a rule aren't a profile" {
  expect Profile.from_levels(0, []) is none
  expect Profile.from_levels(0, levels_of([(0, 9.0, 5.0)])) is none
  expect Profile.from_levels(0, levels_of([(10, 9.0, 5.0), (20, 9.0, 5.0)])) is none
  expect Profile.from_levels(0, levels_of([(0, 9.0, 5.0), (0, 9.0, 5.0)])) is none
  expect Profile.from_levels(0, levels_of([(0, 9.0, 5.0), (20, 9.0, 9.1)])) is none
  expect Profile.from_levels(0, levels_of([(0, 9.0, 5.0), (1, 9.0, 9.0)])) is not none
}

test "cooling the air past its dew point takes the dew point along" {
  var air = three_levels()
  air.set(1, :temperature, 5.5)
  expect air.levels[1] == Level { height: 1000, temperature: 5.5, dew_point: 5.5 }
}

test "a dew point stops at the temperature" {
  var air = three_levels()
  air.set(1, :dew_point, 30.0)
  expect air.levels[1] == Level { height: 1000, temperature: 12.0, dew_point: 12.0 }
}

test "a level stops short of its neighbors" {
  (wanted, reached) = each((1500, 1500), (3000, 2999), (99_999, 2999), (0, 1), (-5, 1))
  var air = three_levels()
  air.move(1, wanted)
  expect air.levels[1].height == reached
}

test "a new level is halfway up, and removing it leaves the others" {
  var air = three_levels()
  air.add_above(1)
  expect air.levels[2] == Level { height: 2000, temperature: 5.4, dew_point: -0.5 }
  air.remove(2)
  expect air == three_levels()
}

test "there's no room above the top, between adjacent meters or in a full profile" {
  air = profile_of([(0, 9.0, 5.0), (1, 9.0, 5.0), (3, 9.0, 5.0)])
  expect not air.has_room_above(0) and air.has_room_above(1) and not air.has_room_above(2)
  expect not profile_of(List.filled_by(200, i => (i * 10, 9.0, 5.0))).has_room_above(0)
}

expect nearest_temperature(-3.26) == -3.3
expect nearest_temperature(500.0) == 60.0
