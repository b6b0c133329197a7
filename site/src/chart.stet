import page
import ./dragging
import ./frame { Extent, Point }
import ./framing
import ./handles { Handles, element_id }
import ./plot { Plot }
import ./pressing { press_chart }

fn point_of(pointer: PointerEvent) -> Point { Point { x: pointer.x, y: pointer.y } }

// The handle keeps the focus, so that the arrow keys can finish what the drag began.
fn let_go(pointer_id: Int) {
  if dragging.held is some(handle) { Window.focus("{element_id(handle)}") }
  dragging.finish(pointer_id)
}

pub view Chart() {
  task measure {
    await page.watch_rect("#chart", found => {
      if found is some(box) and box.width > 0.0 {
        framing.resize(Extent { width: box.width, height: box.height })
      }
    })
  }

  <div
    id="chart"
    class.drawing={dragging.tool != :move}
    on.pointerdown={if event.button == 0 { await press_chart(event.id, point_of(event)) }}
    on.pointermove={dragging.move_to(event.id, point_of(event))}
    on.pointerup={let_go(event.id)}
    on.pointercancel={dragging.cancel(event.id)}
  >
    <Plot frame={framing.frame}/>
    <Handles frame={framing.frame}/>
  </div>
}

pub view Legend() {
  <ul class="legend" aria-label="Legend">
    <li class="line curve-temperature">"Temperature"</li>
    <li class="line curve-dew_point">"Dew point"</li>
    <li class="line dotted">"This morning"</li>
    <li class="line dashed">"The bubble"</li>
    <li class="area warm">"Bubble warmer"</li>
    <li class="area cold">"Colder"</li>
    <li class="area mixed">"Mixed layer"</li>
    <li class="pointer">"Warmth to break through"</li>
  </ul>
}
