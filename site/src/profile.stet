// A column of air, as the readings that describe it. Other files can't write a Profile's fields, so
// its claims hold whatever the page does.
import json { Json }

pub const coldest: Degrees = -120.0
pub const hottest: Degrees = 60.0

// Weather balloons burst below this height.
pub const max_height = 40_000

// Each level has its own handles on the chart, and more than this couldn't be told apart.
pub const max_levels = 200

// Degrees Celsius, in exact tenths, so that a reading never picks up a rounding error.
pub type Degrees = Decimal(1)
pub type Temperature = Degrees where coldest <= it <= hottest, "must be from -120 to 60 °C"

// A height is in meters above the ground, and the ground's elevation is in meters above the sea.
pub type Height = Int where 0 <= it <= max_height
pub type Elevation = Int where -500 <= it <= 6000

pub table Curve | label: Str {
  temperature   | "Temperature"
  dew_point     | "Dew point"
}

// What one press does to the air aloft. The degrees are the rates for clear air.
pub table Shift | label: Str   | meters: Int | warming: Degrees | moistening: Degrees {
  lift          | "Lift 100 m" | 100         | -1.0             | -0.2
  sink          | "Sink 100 m" | -100        | 1.0              | 0.2
}

pub data Level { height: Height, temperature: Temperature, dew_point: Temperature }

pub fn Level.value(self, curve: Curve) -> Temperature {
  match curve {
    :temperature => @temperature
    :dew_point => @dew_point
  }
}

// A curve's value at a height between this level and one above it. Curves run straight between
// readings.
pub fn Level.toward(self, above: Level, curve: Curve, height: Height) -> F64 {
  (low, high) = (to_float(@value(curve)), to_float(above.value(curve)))
  if height == above.height { return high }
  low + (high - low) * F64(height - @height) / F64(above.height - @height)
}

pub type Profile { pub readonly elevation: Elevation, pub readonly levels: List<Level> }
  claim 2 <= @levels.size <= max_levels and @levels[0].height == 0
  // The dew point never exceeds the temperature.
  claim every level in @levels { level.dew_point <= level.temperature }
  // The levels are in strict height order.
  claim every i in 1..@levels.size { @levels[i - 1].height < @levels[i].height }

// Saved text that breaks those claims is refused as it's read.
pub Profile is Json

// Returns none if the levels break any of a Profile's rules.
pub fn Profile.from_levels(elevation: Elevation, levels: [Level]) -> Profile? {
  claim if result is some(made) { made.levels == levels and made.elevation == elevation }
  claim (result is not none)
    == (2 <= levels.size <= max_levels
      and levels[0].height == 0
      and every level in levels { level.dew_point <= level.temperature }
      and every i in 1..levels.size { levels[i - 1].height < levels[i].height })

  if not (2 <= levels.size <= max_levels) or levels[0].height != 0 { return none }
  if levels.any(level => level.dew_point > level.temperature) { return none }
  for i in 1..levels.size {
    if levels[i - 1].height >= levels[i].height { return none }
  }

  Profile { elevation, levels }
}

pub fn Profile.surface(self) -> Level { @levels[0] }

pub fn Profile.highest(self) -> Level { @levels[@levels.size - 1] }

// The last level at or below a height, and the first one above it.
pub fn Profile.levels_around(self, height: Height) -> (Level, Level) {
  require height < @highest().height

  index = @levels.find_where(level => level.height > height) else panic("the top is higher")
  (@levels[index - 1], @levels[index])
}

// Air that's cooled past its dew point takes the dew point down with it. A dew point that's raised
// stops at the temperature.
pub fn Profile.set(edit self, index: Size, curve: Curve, value: Temperature) {
  require index < @levels.size
  spec was = old @levels[index]
  claim @levels.size == old @levels.size and @elevation == old @elevation
  claim every i in 0..@levels.size { i == index or @levels[i] == old @levels[i] }
  claim @levels[index] == match curve {
    :temperature => Level { ..was, temperature: value, dew_point: min(was.dew_point, value) }
    :dew_point => Level { ..was, dew_point: min(was.temperature, value) }
  }

  edit level = @levels[index]
  match curve {
    :temperature => level.temperature = value
    :dew_point => level.dew_point = value
  }

  if level.dew_point > level.temperature { level.dew_point = level.temperature }
}

// The ground and the highest reading mark the ends of what was measured, so they can't be moved up
// or down, or removed.
pub fn Profile.is_inner(self, index: Int) -> Bool { 0 < index < @levels.size - 1 }

// Moves a level toward a height, and stops a meter short of its neighbors.
pub fn Profile.move(edit self, index: Size, height: Int) {
  require @is_inner(index)
  claim @levels.size == old @levels.size and @elevation == old @elevation
  claim every i in 0..@levels.size { i == index or @levels[i] == old @levels[i] }
  claim @levels[index] == Level { ..old @levels[index], height: @levels[index].height }
  claim if @levels[index - 1].height < height < @levels[index + 1].height {
    @levels[index].height == height
  }

  claim if height >= @levels[index + 1].height {
    @levels[index].height == @levels[index + 1].height - 1
  }

  claim if height <= @levels[index - 1].height {
    @levels[index].height == @levels[index - 1].height + 1
  }

  @levels[index].height = height.clamp(@levels[index - 1].height + 1, @levels[index + 1].height - 1)
}

// Lifts or sinks the inner levels. Each stops at the same limits as it would if it were dragged.
pub fn Profile.shift(edit self, shift: Shift) {
  spec before = old @levels
  spec had_room = old @has_room_to(shift)
  claim @levels.size == before.size and @elevation == old @elevation
  claim @surface() == old @surface() and @highest() == old @highest()
  claim every i in 1..before.size - 1 { is_shifted(before[i], @levels, i, shift) }
  claim every i in 1..before.size - 1 {
    went_right_distance(before[i], @levels[i], shift, had_room)
  }

  claim never panics

  last = @levels.size - 1
  for step in 1..last {
    invariant every i in 0..=last {
      if 0 < i < last and (if shift == :lift { last - i } else { i }) < step {
        is_shifted(before[i], @levels, i, shift)
          and went_right_distance(before[i], @levels[i], shift, had_room)
      } else {
        @levels[i] == before[i]
      }
    }

    // The level in front goes first, to make room for the next.
    index = if shift == :lift { last - step } else { step }
    was = @levels[index]
    @move(index, was.height + shift.meters)
    @set(index, :temperature, within_limits(was.temperature + shift.warming))
    @set(index, :dew_point, within_limits(was.dew_point + shift.moistening))
  }
}

// The rule for one level, written out again for the claims. Degrees are in tenths.
spec fn is_shifted(was: Level, levels: [Level], index: Int, shift: Shift) -> Bool {
  now = levels[index]
  match shift {
    :lift => now.height == min(was.height + 100, levels[index + 1].height - 1)
      and now.temperature.units == max(was.temperature.units - 10, -1200)
      and now.dew_point.units == min(max(was.dew_point.units - 2, -1200), now.temperature.units)
    :sink => now.height == max(was.height - 100, levels[index - 1].height + 1)
      and now.temperature.units == min(was.temperature.units + 10, 600)
      and now.dew_point.units == min(was.dew_point.units + 2, 600)
  }
}

// No level goes the wrong way or too far, and they all go the whole way if there's room.
spec fn went_right_distance(was: Level, now: Level, shift: Shift, had_room: Bool) -> Bool {
  distance = if shift == :lift { now.height - was.height } else { was.height - now.height }
  0 <= distance <= 100 and (distance == 100 or not had_room)
}

fn within_limits(degrees: Degrees) -> Temperature { max(coldest, min(degrees, hottest)) }

pub fn Profile.shifted(take self, shift: Shift) -> Profile {
  @shift(shift)
  self
}

// Whether a shift would change any reading.
pub fn Profile.can_shift(self, shift: Shift) -> Bool {
  claim if @levels.size == 2 { not result }
  claim if @levels.size > 2 and @has_room_to(shift) { result }

  @shifted(shift) != self
}

// Whether every inner level has room to go the whole way.
pub fn Profile.has_room_to(self, shift: Shift) -> Bool {
  @levels[1..@levels.size - 1].all(level => 0 < level.height + shift.meters < @highest().height)
}

pub fn Profile.remove(edit self, index: Size) {
  require @is_inner(index)
  claim @levels == old @levels[..index] + old @levels[index + 1..]
  claim @elevation == old @elevation

  _ = @levels.remove(index)
}

pub fn Profile.has_room_above(self, index: Size) -> Bool {
  @levels.size < max_levels
    and index + 1 < @levels.size
    and @levels[index + 1].height - @levels[index].height >= 2
}

// Adds a level halfway to the next one up, on the curves as they are.
pub fn Profile.add_above(edit self, index: Size) {
  require @has_room_above(index)
  claim @levels.size == old @levels.size + 1 and @elevation == old @elevation
  claim @levels[..index + 1] + @levels[index + 2..] == old @levels

  (below, above) = (@levels[index], @levels[index + 1])
  @levels.insert(index + 1, Level {
    height: (below.height + above.height) / 2,
    temperature: halfway(below.temperature, above.temperature),
    dew_point: halfway(below.dew_point, above.dew_point),
  })
}

fn halfway(a: Temperature, b: Temperature) -> Temperature {
  Degrees.units((a.units + b.units).floor_div(2))
}

pub fn to_float(degrees: Degrees) -> F64 { F64(degrees.units) / 10.0 }

// Returns the nearest temperature that a reading can have.
pub fn nearest_temperature(degrees: F64) -> Temperature {
  Degrees.units((degrees * 10.0).round().to_int_clamped(coldest.units, hottest.units))
}
