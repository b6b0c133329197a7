// Puts a forecast into words.
import ./breakthrough { HighNeeded }
import ./forecast { Forecast }
import ./parcel { Parcel }
import ./profile { Height, Temperature, hottest }

pub data Verdict { headline: Text, detail: Text }

pub table Figure | label: Str {
  cloud_base     | "Cloud base"
  cloud_top      | "Cloud top"
  rising_energy  | "Rising energy"
  lid            | "Lid strength"
  warmth         | "Surface warmth to break through"
  high           | "Afternoon high to break through"
}

// A height that was worked out is only good to about ten meters.
pub fn meters(height: Height) -> Text { "{((height + 5) / 10 * 10).with_commas()} m" }

// The mixed layer's top is exact.
pub fn mixed_depth(top: Height) -> Text {
  if top == 0 { "Not mixed" } else { "Mixed up to {top.with_commas()} m" }
}

pub table room_aloft(has_room_to_lift: Bool, has_room_to_sink: Bool) -> Str {
  true  | true  => ""
  false | true  => "Some levels have no room to rise 100 m."
  true  | false => "Some levels have no room to sink 100 m."
  false | false => "Some levels have no room to move 100 m."
}

fn joules(energy: F64) -> Text { "{energy.round().to_int_clamped().with_commas()} J/kg" }

pub fn verdict(forecast: Forecast) -> Verdict {
  // While the top is unknown, a deep cloud's verdict says only where the bubble stops.
  claim if forecast.cloud_top == :unknown and forecast.fate is :towers(_, height) {
    result.detail == "The bubble breaks through, but warmer air stops it at {meters(height)}."
  }

  // No bubble that has broken through is said to stall.
  claim (result.headline == "It keeps climbing")
    == (forecast.fate is :towers(_, _) | :escapes(_, _))

  (headline, detail): (Text, Text) = match forecast.fate {
    :stalls(height) => (
      "It stalls in clear air",
      "The bubble stops at {meters(height)}, before its moisture condenses.",
    )
    :cloud(0, top) => (
      "It makes fog, then stalls",
      "The air is saturated at the ground, and the bubble stops at {meters(top)}.",
    )
    :cloud(base, top) => (
      "It makes a cloud, then stalls",
      "The bubble saturates at {meters(base)}, but warmer air stops it at {meters(top)}.",
    )
    :towers(_, height) if forecast.cloud_top == :unknown => (
      "It keeps climbing",
      "The bubble breaks through, but warmer air stops it at {meters(height)}.",
    )
    :towers(base, top) => (
      "It keeps climbing",
      "The bubble breaks through, and its cloud towers from {meters(base)} to {meters(top)}.",
    )
    :escapes(some(_), height) => (
      "It keeps climbing",
      "The cloud is still growing at {meters(height)}, where the readings end.",
    )
    :escapes(none, height) => (
      "It keeps climbing",
      "The bubble is still dry and rising at {meters(height)}, where the readings end.",
    )
  }

  Verdict { headline, detail }
}

// `forecast` is of the readings that are shown, and `high_needed` is of the unmixed ones.
pub fn Figure.value(self, forecast: Forecast, high_needed: HighNeeded) -> Text {
  claim if self == :cloud_top { (result == "Unknown") == (forecast.cloud_top == :unknown) }
  claim if self == :cloud_top and forecast.cloud_top is :at(top) { result == meters(top) }

  // Rising energy is marked as cut off just when the top is unknown, and its number stays.
  claim if self == :rising_energy {
    amount = joules(forecast.rising_energy)
    if forecast.cloud_top == :unknown { result == "At least {amount}" } else { result == amount }
  }

  match self {
    :cloud_base => forecast.cloud_base.map(meters) else "Unknown"
    :cloud_top => match forecast.cloud_top {
      :no_cloud => "No cloud"
      :at(top) => meters(top)
      :unknown => "Unknown"
    }
    :rising_energy if forecast.cloud_top == :unknown => "At least {joules(forecast.rising_energy)}"
    :rising_energy => joules(forecast.rising_energy)
    :lid => forecast.lid_energy.map(joules) else "–"
    :warmth => if forecast.warmth_needed is some(needed) {
      "{needed} °C"
    } else {
      "Over {hottest} °C"
    }
    :high => match high_needed {
      :no_warming(high) | :mixed_to(high) => "{high} °C"
      :over_hottest => "Over {hottest} °C"
      :unknown => "Unknown"
    }
  }
}

// The line under a figure. `surface` is the temperature at the ground.
pub fn Figure.note(
  self,
  forecast: Forecast,
  high_needed: HighNeeded,
  surface: Temperature,
) -> Text {
  // It offers no height in place of a top that's above the readings.
  claim if self == :cloud_top and forecast.is_buoyant_at_top() {
    result is "Still buoyant at the highest reading"
      | "Still buoyant at the highest reading, past the lid"
  }

  // It calls the warmth reached just when the ground is at least that warm.
  claim if self == :warmth {
    (result == "Just reached" or result.starts_with("Reached"))
      == (forecast.warmth_needed is some(needed) and needed <= surface)
  }

  match self {
    :cloud_base => base_note(forecast)
    :cloud_top => top_note(forecast)
    :rising_energy => "The warm area above the cloud base (CAPE)"
    :lid if forecast.lid_energy is none => "There's no rising energy to hold down"
    :lid => "The cold area that's in the way (CIN)"
    :warmth => warmth_note(forecast.warmth_needed, surface)
    :high if high_needed is :no_warming(_) => "No warming needed"
    :high => "With the lowest air mixed"
  }
}

fn base_note(forecast: Forecast) -> Text {
  if forecast.cloud_base is none { return "Above the highest reading" }
  if forecast.fate is :stalls(_) {
    "If the bubble could get that high"
  } else {
    "Where the bubble saturates"
  }
}

fn top_note(forecast: Forecast) -> Text {
  if forecast.is_buoyant_at_top() {
    return if forecast.fate is :escapes(_, _) {
      "Still buoyant at the highest reading"
    } else {
      "Still buoyant at the highest reading, past the lid"
    }
  }

  if forecast.unreached_top() is some(top) { return "Past the lid, it would reach {meters(top)}" }
  match forecast.cloud_top {
    :no_cloud => "The bubble stalls first"
    :at(_) => "Where the bubble settles"
    :unknown => "Still coasting at the highest reading"
  }
}

fn warmth_note(warmth_needed: Temperature?, surface: Temperature) -> Text {
  needed = warmth_needed else return "Warmth alone won't do it"
  if needed > surface { return "{needed - surface}° warmer than it is now" }
  if needed == surface {
    "Just reached"
  } else {
    "Reached: {surface - needed}° cooler than it is now"
  }
}

pub fn describe_bubble(parcel: Parcel) -> Text {
  moisture = if parcel.is_saturated { "saturated" } else { "clear" }
  gap = parcel.excess().round_to(1)
  comparison: Text = if gap == 0.0 {
    "as warm as"
  } else {
    "{gap.abs().to_fixed(1)}° {if gap > 0.0 { "warmer" } else { "colder" }} than"
  }

  "At {meters(parcel.height)} it's {moisture}, and {comparison} the air."
}
