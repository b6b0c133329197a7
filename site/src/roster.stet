// Says which level is which as the readings change, so that a control can stay with its level. An
// index can't do that, since a high adds a level, and nor can a height, since a level can be moved.
import ./profile { Profile, Shift }
import ./sounding { Sounding }

pub type LevelId = Int

// `readings` are those that are shown, and `ids` has one for each of their levels.
pub type Roster {
  unmixed: Profile,
  pub readonly readings: Profile,
  pub readonly ids: List<LevelId>,
  next_id: LevelId,
}
  claim @ids.size == @readings.levels.size
  // No two levels share an id.
  claim every i, id in @ids {
    id < @next_id and every j in 0..i { @ids[j] != id }
  }

pub fn Roster.new(sounding: Sounding) -> Roster {
  readings = sounding.afternoon().readings
  count = readings.levels.size
  Roster { unmixed: sounding.unmixed, readings, ids: List.filled_by(count, i => i), next_id: count }
}

// The roster after one change. A level is known by its height, unless that change moved it.
pub fn Roster.following(self, sounding: Sounding) -> Roster {
  claim result.readings == sounding.afternoon().readings

  // After any high, an id is still the level at the same height, or else is no level at all.
  claim if sounding.unmixed == @unmixed {
    every i, was in @readings.levels {
      every j, now in result.readings.levels {
        (result.ids[j] == @ids[i]) == (now.height == was.height)
      }
    }
  }

  (unmixed, readings) = (sounding.unmixed, sounding.afternoon().readings)

  // Another high makes another top, and doesn't move the old one.
  if unmixed != @unmixed and is_move(@readings, readings) {
    return Roster { ..self, unmixed, readings }
  }

  @matched_by_height(unmixed, readings)
}

fn Roster.matched_by_height(self, unmixed: Profile, readings: Profile) -> Roster {
  claim result.readings == readings
  claim every i, was in @readings.levels {
    every j, now in readings.levels { (result.ids[j] == @ids[i]) == (now.height == was.height) }
  }

  proof heights_rise(@readings, @readings.levels.size)
  proof heights_rise(readings, readings.levels.size)
  ids = List.filled_by(readings.levels.size, index => {
    found = @readings.levels.find_where(was => was.height == readings.levels[index].height)
    if found is some(earlier) { @ids[earlier] } else { @next_id + index }
  })

  Roster { unmixed, readings, ids, next_id: @next_id + ids.size }
}

proof fn heights_rise(profile: Profile, count: Int) {
  require 0 <= count <= profile.levels.size
  claim every i in 0..count {
    every j in 0..i { profile.levels[j].height < profile.levels[i].height }
  }

  if count > 0 { heights_rise(profile, count - 1) }
}

// Whether these differ by moving one level, or by a lift or a sink, or by undoing one of those.
fn is_move(before: Profile, after: Profile) -> Bool {
  if before.levels.size != after.levels.size { return false }
  var moved = 0
  for index, level in before.levels {
    if level.height != after.levels[index].height { moved += 1 }
  }

  moved <= 1
    or Shift.all.any(
      shift => (copy before).shifted(shift) == after or (copy after).shifted(shift) == before
    )
}
