// The order of an entry and a press, when she starts to drag or slide with typing still in a field:
//
// 1. The press chooses its handle from the picture that she saw.
// 2. The entry is made, as if she had pressed Enter. That may move, add or remove levels.
// 3. The drag or the slide begins, from the readings that the entry left.
//
// Neither pointer does that by itself. A mouse's press has made the entry before the chart hears of
// it, so step 1 needs `seen`. A finger's doesn't make it at all, so step 2 needs `finish_entry`.
import browser
import ./dragging
import ./frame { Point }
import ./framing
import ./handle { handle_near }
import ./shown
import ./sliding

var seen = (shown.roster, framing.frame)

task follow_picture {
  restart on shown.roster, framing.frame

  // The browser doesn't run a timer until it has finished with a press. So if a press changed the
  // picture, `seen` still has the old one when `press_chart` runs. `next_draw` would come too soon.
  await sleep(0ms)
  @seen = (shown.roster, framing.frame)
}

pub fn press_chart(pointer_id: Int, point: Point) {
  (roster, frame) = copy @seen
  pressed = handle_near(point, roster, frame)

  // A finger that only scrolls the page leaves her typing alone.
  if pressed is not none or dragging.tool != :move { await finish_entry() }
  dragging.begin(pointer_id, point, pressed, framing.frame)
}

// A slider belongs to no level, so it has nothing to choose.
pub fn press_slider() {
  await finish_entry()
  sliding.begin()
}

// A field makes its entry when it loses the focus. No input comes during the wait.
fn finish_entry() {
  field = document.query_selector("input:focus:not([type=range])") else return
  field.blur()
  await next_draw()
}
