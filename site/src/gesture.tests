import ./frame { Extent }
import ./handle { Part, handle_near, parts_of }
import ./helpers { Row, mended_profile, profile_of }
import ./samples { Sample }
import ./sounding { Sounding }

fn after_dragging(air: Profile, index: Size, part: Part, dx: F64, dy: F64) -> Profile {
  chart = Frame.around(Sample.loaded_gun.readings(), air, Extent { width: 640.0, height: 600.0 })
  (levels, press) = (Roster(Sounding(air)), part.point(air.levels[index], chart))
  var drag = Gesture.begin(:move, press, handle_near(press, levels, chart), levels, chart)
    else panic("the press is on a handle")
  drag.move_to(Point { x: press.x + dx, y: press.y + dy })
  drag.draft
}

test "a dot at the chart's warm edge isn't cooled by a drag to the right" {
  hot = profile_of([(0, 50.0, 20.0), (1000, 20.0, 10.0)])
  expect after_dragging(hot, 0, :dot(:temperature), 15.0, 0.0).surface().temperature >= 50.0
}

test "no drag moves any reading against the pointer" (
  first: Row,
  second: Row,
  others: List<Row>,
  choice: u16,
) {
  air = mended_profile(first, second, others)
  index = Int(choice) % air.levels.size
  parts = parts_of(air, index)
  part = parts[Int(choice) / air.levels.size % parts.size]
  for pixels in [0.1, 1.0, 5.0, 900.0] {
    (less, more) = (
      after_dragging(air, index, part, -pixels, pixels),
      after_dragging(air, index, part, pixels, -pixels),
    )
    for i, level in air.levels {
      expect less.levels[i].height <= level.height <= more.levels[i].height
      for curve in Curve.all {
        expect less.levels[i].value(curve) <= level.value(curve) <= more.levels[i].value(curve)
      }
    }
  }
}
