// The control for the afternoon high. It's under the chart, so that both are in sight on a phone.
import widgets/toasts
import ./field { Field }
import ./mixing { warmest_high }
import ./preview
import ./profile { Degrees, hottest, to_float }
import ./slider { DegreeSlider }
import ./state
import ./wording

live coolest = state.unmixed.surface().temperature
live warmest = warmest_high(state.unmixed)

fn enter(high: Degrees) {
  if high < @coolest {
    toasts.show("The high can't be below the unmixed ground temperature.")
  } else if high > @warmest {
    toasts.show(
      if @warmest == hottest {
        "The high can't be above {hottest} °C."
      } else {
        "A warmer high would mix the air above the highest reading."
      }
    )
  }

  state.set_high(high)
}

pub view AfternoonHigh() {
  high: Degrees = state.previewed.high()

  <div class="afternoon">
    <label>
      <span>"Afternoon high"</span>
      <Field
        key={state.outside_changes}
        reading="{high}"
        aria-label="Afternoon high in °C"
        value={high}
        on.change={enter(value)}
      />
      "°C"
    </label>
    <DegreeSlider
      label="Afternoon high"
      min={to_float(@coolest)}
      max={to_float(@warmest)}
      degrees={state.previewed.high()}
      on.slide={preview.show(:slider, :set_high(value))}
    />
    <p id="mixed-depth" role="status">{wording.mixed_depth(state.afternoon.top)}</p>
  </div>
}
