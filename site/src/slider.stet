// A slider for a temperature, which is previewed until it's let go.
import ./field { finish_entry }
import ./preview
import ./profile { Temperature, nearest_temperature, to_float }

// The browser goes on moving a slider whose drag was abandoned, until it's let go.
type Hold = free | held | abandoned

var hold = Hold.free

pub fn abandon() {
  if @hold == :held { @hold = :abandoned }
  preview.cancel(:slider)
}

// `on.slide` should show a draft, which is kept when the slider is let go.
pub view DegreeSlider(label: Str, min: F64, max: F64, degrees: Temperature, on.slide: Temperature) {
  <input
    type="range"
    aria-label={label}
    min={min}
    max={max}
    step="0.1"
    value={to_float(degrees)}
    on.pointerdown={
      if event.button == 0 {
        await finish_entry()
        @hold = :held
      }
    }
    on.pointerup={@hold = :free}
    on.pointercancel={
      @hold = :free
      preview.cancel(:slider)
    }
    on.input={if @hold != :abandoned { on.slide(nearest_temperature(value)) }}
    on.change={preview.keep()}
  />
}
