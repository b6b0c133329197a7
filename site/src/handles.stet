// The dots and grips over the chart. Each is a slider, so the keyboard can move it too.
import ./frame { Frame }
import ./handle { Handle, handles_of }
import ./profile { Level, Profile, coldest, hottest, to_float }
import ./state

pub fn handle_id(handle: Handle) -> HtmlName {
  match handle {
    :dot(index, curve) => "dot-{curve.name}-{index}"
    :grip(index) => "grip-{index}"
  }
}

// A handle stays with its level, and so does the focus.
fn key_of(handle: Handle) -> Text {
  id = state.roster.ids[handle.index()]
  if handle is :dot(_, curve) { "{curve.name}-{id}" } else { "grip-{id}" }
}

pub view Handles(frame: Frame) {
  for handle in handles_of(state.profile) key key_of(handle) {
    <Slider handle={handle} profile={state.profile} frame={frame}/>
  }
}

// What a slider says of itself.
data Description { label: Text, text: Text, value: F64, low: F64, high: F64 }

fn describe(handle: Handle, profile: Profile) -> Description {
  level = profile.levels[handle.index()]
  match handle {
    :dot(_, curve) => Description {
      label: "{curve.label} at {level.height.with_commas()} m",
      text: "{level.value(curve)} °C",
      value: to_float(level.value(curve)),
      low: to_float(coldest),
      high: to_float(if curve == :dew_point { level.temperature } else { hottest }),
    }
    :grip(index) => Description {
      label: "Height of level {index}",
      text: "{level.height.with_commas()} m",
      value: F64(level.height),
      low: F64(profile.levels[index - 1].height + 1),
      high: F64(profile.levels[index + 1].height - 1),
    }
  }
}

view Slider(handle: Handle, profile: Profile, frame: Frame) {
  fn press(key: KeyEvent) {
    if key.ctrl or key.alt or key.meta { return }
    direction = match key.key {
      "ArrowRight" | "ArrowUp" => 1
      "ArrowLeft" | "ArrowDown" => -1
      else => return
    }

    key.prevent_default()
    state.nudge(handle, if key.shift { direction * 10 } else { direction })
  }

  point = handle.point(profile, frame)
  description = describe(handle, profile)

  <div
    id={handle_id(handle)}
    class={if handle is :dot(_, curve) { "dot curve-{curve.name}" } else { "grip" }}
    class.held={state.held == handle}
    style.left="{point.x}px"
    style.top="{point.y}px"
    role="slider"
    tabindex="0"
    aria-label={description.label}
    aria-valuenow={description.value}
    aria-valuemin={description.low}
    aria-valuemax={description.high}
    aria-valuetext={description.text}
    on.keydown={press(event)}
  >
    <span>{description.text}</span>
  </div>
}
