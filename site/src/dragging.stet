// Follows the pointer that's dragging or drawing on the chart.
import ./frame { Frame, Point }
import ./gesture { Gesture, Tool }
import ./handle { Handle }
import ./preview
import ./saved

data Drag { pointer_id: Int, gesture: Gesture }

pub var tool = Tool.move
var drag: Drag? = none

pub live held: Handle? = @drag?.gesture.handle()

pub fn choose_tool(chosen: Tool) { @tool = chosen }

pub fn begin(pointer_id: Int, press: Point, pressed: Handle?, frame: Frame) {
  // A second finger leaves the first one's drag alone.
  if @drag is some(drag) and drag.pointer_id != pointer_id { return }
  gesture = Gesture.begin(@tool, press, pressed, saved.roster, frame) else return abandon()
  preview.show(:chart, :adjust(gesture.draft))
  @drag = Drag { pointer_id, gesture }
}

pub fn move_to(pointer_id: Int, pointer: Point) {
  if edit @drag is some(drag) and drag.pointer_id == pointer_id {
    drag.gesture.move_to(pointer)
    preview.show(:chart, :adjust(drag.gesture.draft))
  }
}

pub fn finish(pointer_id: Int) {
  if @drag?.pointer_id == pointer_id { preview.keep() }
}

pub fn cancel(pointer_id: Int) {
  if @drag?.pointer_id == pointer_id { abandon() }
}

pub fn abandon() {
  @drag = none
  preview.cancel(:chart)
}
