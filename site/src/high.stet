// The control for the afternoon high. It's under the chart, so that both are in sight on a phone.
import widgets/toasts
import ./field { Field }
import ./mixing { warmest_high }
import ./profile { Degrees, hottest, to_float }
import ./saved
import ./shown
import ./slider { DegreeSlider }
import ./sliding
import ./slot
import ./wording

live coolest = shown.unmixed.surface().temperature
live warmest = warmest_high(shown.unmixed)

fn enter(high: Degrees) {
  if high < @coolest {
    toasts.show("The high can't be below the unmixed ground temperature.")
  } else if high > @warmest {
    toasts.show(
      if @warmest == hottest {
        "The high can't be above {hottest} °C."
      } else {
        "A warmer high would mix the air above the highest reading."
      }
    )
  }

  saved.set_high(high)
}

pub view AfternoonHigh() {
  high: Degrees = shown.sounding.high()

  <div class="afternoon">
    <label>
      <span>"Afternoon high"</span>
      <Field
        key={slot.outside_changes}
        reading="{high}"
        aria-label="Afternoon high in °C"
        value={high}
        on.change={enter(value)}
      />
      "°C"
    </label>
    <DegreeSlider
      label="Afternoon high"
      min={to_float(@coolest)}
      max={to_float(@warmest)}
      degrees={shown.sounding.high()}
      on.slide={sliding.move_to(:set_high(value))}
    />
    <p id="mixed-depth" role="status">{wording.mixed_depth(shown.afternoon.top)}</p>
  </div>
}
