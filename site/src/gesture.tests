import ./frame { Extent }
import ./handle { handle_near, handles_of }
import ./helpers { Row, mended_profile, profile_of }
import ./samples { Sample }

fn after_dragging(air: Profile, handle: Handle, dx: F64, dy: F64) -> Profile {
  chart = Frame.around(Sample.loaded_gun.readings(), air, Extent { width: 640.0, height: 600.0 })
  press = handle.point(air, chart)
  var drag = Gesture.begin(:move, press, handle_near(press, air, chart), air, chart)
    else panic("the press is on a handle")
  drag.move_to(Point { x: press.x + dx, y: press.y + dy })
  drag.draft
}

test "a dot at the chart's warm edge isn't cooled by a drag to the right" {
  hot = profile_of([(0, 50.0, 20.0), (1000, 20.0, 10.0)])
  expect after_dragging(hot, :dot(0, :temperature), 15.0, 0.0).surface().temperature >= 50.0
}

test "no drag moves any reading against the pointer" (
  first: Row,
  second: Row,
  others: List<Row>,
  choice: u16,
) {
  air = mended_profile(first, second, others)
  handles = handles_of(air)
  for pixels in [0.1, 1.0, 5.0, 900.0] {
    handle = handles[Int(choice) % handles.size]
    (less, more) =
      (after_dragging(air, handle, -pixels, pixels), after_dragging(air, handle, pixels, -pixels))
    for i, level in air.levels {
      expect less.levels[i].height <= level.height <= more.levels[i].height
      for curve in Curve.all {
        expect less.levels[i].value(curve) <= level.value(curve) <= more.levels[i].value(curve)
      }
    }
  }
}
