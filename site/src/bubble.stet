// The bubble that's drawn on the chart and in the sky. It rests where it settles, and can be
// released from the ground again to watch it get there.
import ./shown

// How far through its flight the bubble is, from 0 to 1.
var progress = 1.0

pub live parcel = shown.forecast.parcel_at(
  (F64(shown.forecast.fate.height()) * eased(@progress)).round()
    .to_int_clamped(0, shown.forecast.fate.height())
)

pub live is_rising = @progress < 1.0

fn eased(share: F64) -> F64 { share * share * (3.0 - 2.0 * share) }

pub action release() {
  restart if running

  @progress = 0.0
  milliseconds = 2500.0 + F64(shown.forecast.fate.height()) / 4.0
  started = await Window.next_frame()
  while @progress < 1.0 {
    now = await Window.next_frame()
    @progress = min((now - started) / milliseconds, 1.0)
  }
}
