// The dots and grips over the chart. Each is a slider, so the keyboard can move it too.
import ./dragging
import ./frame { Frame, Point }
import ./handle { Handle, Part, parts_of }
import ./profile { Profile, coldest, hottest, to_float }
import ./saved
import ./shown

pub fn element_id(handle: Handle) -> HtmlName {
  match handle.part {
    :dot(curve) => "dot-{curve.name}-{handle.level_id}"
    :grip => "grip-{handle.level_id}"
  }
}

pub view Handles(frame: Frame) {
  for index, level_id in shown.roster.ids key level_id {
    for i, part in parts_of(shown.readings, index) key i {
      <ChartHandle
        handle={Handle { level_id, part }}
        point={part.point(shown.readings.levels[index], frame)}
        description={describe(part, shown.readings, index)}
      />
    }
  }
}

// What a handle says of itself.
data Description { label: Text, text: Text, value: F64, low: F64, high: F64 }

fn describe(part: Part, profile: Profile, index: Size) -> Description {
  level = profile.levels[index]
  match part {
    :dot(curve) => Description {
      label: "{curve.label} at {level.height.with_commas()} m",
      text: "{level.value(curve)} °C",
      value: to_float(level.value(curve)),
      low: to_float(coldest),
      high: to_float(if curve == :dew_point { level.temperature } else { hottest }),
    }
    :grip => Description {
      label: "Height of level {index}",
      text: "{level.height.with_commas()} m",
      value: F64(level.height),
      low: F64(profile.levels[index - 1].height + 1),
      high: F64(profile.levels[index + 1].height - 1),
    }
  }
}

view ChartHandle(handle: Handle, point: Point, description: Description) {
  fn press(key: KeyEvent) {
    if key.ctrl or key.alt or key.meta { return }
    direction = match key.key {
      "ArrowRight" | "ArrowUp" => 1
      "ArrowLeft" | "ArrowDown" => -1
      else => return
    }

    key.prevent_default()
    steps = if key.shift { direction * 10 } else { direction }
    saved.adjust_level(handle.level_id, (it, index) => handle.part.nudge(edit it, index, steps))
  }

  <div
    id={element_id(handle)}
    class={if handle.part is :dot(curve) { "dot curve-{curve.name}" } else { "grip" }}
    class.held={dragging.held == handle}
    style.left="{point.x}px"
    style.top="{point.y}px"
    role="slider"
    tabindex="0"
    aria-label={description.label}
    aria-valuenow={description.value}
    aria-valuemin={description.low}
    aria-valuemax={description.high}
    aria-valuetext={description.text}
    on.keydown={press(event)}
  >
    <span>{description.text}</span>
  </div>
}
