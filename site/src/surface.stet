// Controls for the air that a bubble is made of.
import icons { Icon }
import ./bubble
import ./frame { Frame }
import ./profile { Curve, Temperature }
import ./saved
import ./shown
import ./slider { DegreeSlider }
import ./sliding
import ./wording

// On a phone, the chart may have been scrolled out of sight.
fn release() {
  Window.scroll_into_view("chart")
  bubble.release()
}

pub view SurfaceAir(frame: Frame) {
  <section class="panel" aria-label="Surface air">
    for curve in Curve.all { <SurfaceSlider curve={curve} frame={frame}/> }
    <button class="primary" on.click={release()}>
      <Icon name={icons.circle_arrow_up}/>"Release a bubble"
    </button>
    <p id="bubble-readout">{wording.describe_bubble(bubble.parcel)}</p>
  </section>
}

// It covers the same temperatures as the bottom of the chart.
view SurfaceSlider(curve: Curve, frame: Frame) {
  fn slide(temperature: Temperature) {
    var readings = saved.readings
    readings.set(0, curve, temperature)
    sliding.move_to(:adjust(readings))
  }

  degrees = shown.readings.surface().value(curve)
  name = "Surface {curve.label.lower_ascii()}"

  <label class="curve-{curve.name}">
    <span>{name}<strong>"{degrees} °C"</strong></span>
    <DegreeSlider
      label={name}
      min={frame.cold_edge.floor()}
      max={frame.warm_edge.ceil()}
      degrees={degrees}
      on.slide={slide(value)}
    />
  </label>
}
