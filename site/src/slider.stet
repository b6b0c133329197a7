// A slider for a temperature, which is previewed until it's let go.
import ./pressing { press_slider }
import ./preview
import ./profile { Temperature, nearest_temperature, to_float }
import ./sliding

// `on.slide` should give `sliding.move_to` a draft, which is kept when the slider is let go.
pub view DegreeSlider(label: Str, min: F64, max: F64, degrees: Temperature, on.slide: Temperature) {
  <input
    type="range"
    aria-label={label}
    min={min}
    max={max}
    step="0.1"
    value={to_float(degrees)}
    on.pointerdown={if event.button == 0 { await press_slider() }}
    on.pointerup={sliding.release()}
    on.pointercancel={sliding.cancel()}
    on.input={on.slide(nearest_temperature(value))}
    on.change={preview.keep()}
  />
}
