// The frame that the chart and the sky are drawn in.
import ./frame { Extent, Frame }
import ./preview
import ./saved
import ./shown

// The chart is drawn in the screen's own pixels, so that its text is one size on any device.
var extent = Extent { width: 640.0, height: 600.0 }

// The chart makes room for a high as it slides. It holds still for any other drag, which is
// measured against it.
live readings_to_fit = if preview.draft is some(:set_high(_)) {
  shown.readings
} else {
  saved.readings
}

pub live frame = Frame.around(saved.sounding.morning, @readings_to_fit, @extent)

pub fn resize(measured: Extent) { @extent = measured }
