// What the page shows, which is the saved day as it would be if she let go now. None of it is
// stored, and with no drag or slide under way it's just what's saved.
import ./breakthrough
import ./forecast { Forecast }
import ./preview
import ./saved

pub live sounding = if preview.draft is some(draft) {
  draft.preview(saved.desk)
} else {
  saved.sounding
}

pub live afternoon = @sounding.afternoon()
pub live readings = @afternoon.readings
pub live roster = saved.roster.following(@sounding)
pub live forecast = Forecast(@readings)

// Trying a high leaves these readings as they are, so it doesn't repeat the search.
pub live unmixed = @sounding.unmixed
pub live high_needed = breakthrough.high_needed(@unmixed)
