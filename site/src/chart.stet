import page
import ./dragging
import ./field { finish_entry }
import ./frame { Extent, Frame, Point }
import ./handle { handle_near }
import ./handles { Handles, element_id }
import ./plot { Plot }
import ./preview
import ./saved
import ./shown

// The chart is drawn in the screen's own pixels, so that its text is one size on any device.
var extent = Extent { width: 640.0, height: 600.0 }

// The chart makes room for a high as it slides. It holds still for any other drag, which is
// measured against it.
live readings_to_fit = if preview.draft is some(:set_high(_)) {
  shown.readings
} else {
  saved.readings
}

pub live frame = Frame.around(saved.sounding.morning, @readings_to_fit, @extent)

// What she sees. A mouse's press ends any entry before the chart hears of it, which can move the
// dots, so this stays behind until that press has been handled.
var seen = (shown.roster, @frame)

task follow_picture {
  restart on shown.roster, @frame

  await sleep(0ms)
  @seen = (shown.roster, @frame)
}

fn take_hold(pointer_id: Int, press: Point) {
  (roster, seen_frame) = copy @seen
  pressed = handle_near(press, roster, seen_frame)

  // A finger that only scrolls the page leaves her typing alone.
  if pressed is not none or dragging.tool != :move { await finish_entry() }
  dragging.begin(pointer_id, press, pressed, @frame)
}

fn point_of(pointer: PointerEvent) -> Point { Point { x: pointer.x, y: pointer.y } }

// The handle keeps the focus, so that the arrow keys can finish what the drag began.
fn let_go(pointer_id: Int) {
  if dragging.held is some(handle) { Window.focus("{element_id(handle)}") }
  dragging.finish(pointer_id)
}

pub view Chart() {
  task measure {
    await page.watch_rect("#chart", found => {
      if found is some(box) and box.width > 0.0 {
        @extent = Extent { width: box.width, height: box.height }
      }
    })
  }

  <div
    id="chart"
    class.drawing={dragging.tool != :move}
    on.pointerdown={if event.button == 0 { await take_hold(event.id, point_of(event)) }}
    on.pointermove={dragging.move_to(event.id, point_of(event))}
    on.pointerup={let_go(event.id)}
    on.pointercancel={dragging.cancel(event.id)}
  >
    <Plot frame={@frame}/>
    <Handles frame={@frame}/>
  </div>
}

pub view Legend() {
  <ul class="legend" aria-label="Legend">
    <li class="line curve-temperature">"Temperature"</li>
    <li class="line curve-dew_point">"Dew point"</li>
    <li class="line dotted">"This morning"</li>
    <li class="line dashed">"The bubble"</li>
    <li class="area warm">"Bubble warmer"</li>
    <li class="area cold">"Colder"</li>
    <li class="area mixed">"Mixed layer"</li>
    <li class="pointer">"Warmth to break through"</li>
  </ul>
}
