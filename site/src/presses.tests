// A press goes to the level that she pressed, even if it ends an entry that changes the levels.
import test_tabs { BrowserTab, css, open_tab }
import ./mixing { mix }
import ./profile { Height, Temperature }
import ./readings_text { write_readings }
import ./samples { Sample }
import ./screen {
  download, enter, enter_high, figure, headline, middle_of, mixed_depth, open_phone, reading,
}

with test_tabs

type Pointer = mouse | finger

fn open_for(pointer: Pointer) -> BrowserTab {
  if pointer == :finger { open_phone() } else { open_tab("/") }
}

// The pointer stays where it is, whatever moves under it.
fn press(tab: BrowserTab, pointer: Pointer, control: Str) {
  if pointer == :finger {
    middle = middle_of(tab, control, control)
    tab.finger_down(control, middle.x, middle.y)
    tab.finger_up()
  } else {
    tab.hover(control)
    tab.pointer_down()
    tab.pointer_up()
  }
}

test "after a high is typed, a press on a temperature edits that level" {
  pointer = each(Pointer.all)
  tab = open_for(pointer)
  tab.type("Afternoon high in °C", "34")
  press(tab, pointer, "Level 5 temperature")
  enter(tab, css("input:focus"), "8.0")
  expect reading(tab, "Temperature at 3,000 m") == "8.0 °C"
  expect reading(tab, "Temperature at 2,200 m") == "15.0 °C"
  expect headline(tab) == "It stalls in clear air" and figure(tab, "lid") == "34 J/kg"
}

test "after a high is typed, Remove takes no other level" {
  pointer = each(Pointer.all)
  tab = open_for(pointer)
  altitudes = download(tab).lines()[1..].map(line => "\n{line.cut(',').0},")
  enter_high(tab, "30")
  tab.type("Afternoon high in °C", "42")
  press(tab, pointer, "Remove the level at 2,200 m")
  expect reading(tab, "Temperature at 0 m") == "42.0 °C"
  left = download(tab)
  for altitude in altitudes { expect left.contains(altitude) or altitude == "\n2560," }
}

test "after a high is typed, a click on Lift lifts that afternoon, as a second step to undo" {
  tab = open_tab("/")
  morning = download(tab)
  tab.type("Afternoon high in °C", "34")
  tab.click("Lift 100 m")
  expect mixed_depth(tab) == "Not mixed" and figure(tab, "lid") == "26 J/kg"
  expect reading(tab, "Height of level 4") == "1,727 m"
  tab.click("Undo")
  expect mixed_depth(tab) == "Mixed up to 1,627 m" and figure(tab, "lid") == "39 J/kg"
  tab.click("Undo")
  expect download(tab) == morning and tab.is_disabled("Undo")
}

type Control = height | temperature | dew_point | add | remove | dot | grip

fn Control.label(self, index: Int, height: Height) -> Text {
  place = "{height.with_commas()} m"
  match self {
    :height => "Level {index} height"
    :temperature => "Level {index} temperature"
    :dew_point => "Level {index} dew point"
    :add => "Add a level above {place}"
    :remove => "Remove the level at {place}"
    :dot => "Temperature at {place}"
    :grip => "Height of level {index}"
  }
}

// On Loaded gun, the high goes from one value to another as she chooses the level at a height.
table Scene     | from: Temperature | to: Temperature | height: Height | has_row_moved: Bool {
  top_below     | 26.5              | 34.0            | 3000           | false
  top_beside    | 26.5              | 34.0            | 1600           | true
  top_dropped   | 34.0              | 26.5            | 2200           | false
  top_passes    | 30.0              | 50.0            | 2200           | true
  top_is_chosen | 30.0              | 31.0            | 1347           | true
}

// Goes back to the scene's first high, and returns the label of the control that she chooses.
fn Scene.set_up(self, tab: BrowserTab, control: Control) -> Text {
  if tab.is_enabled("Restore morning") { tab.click("Restore morning") }
  enter_high(tab, "{@from}")
  levels = mix(Sample.loaded_gun.readings(), @from).readings.levels
  index = levels.find_where(level => level.height == @height) else panic("it's one of the levels")
  control.label(index, @height)
}

// Handles overlap, so this presses at one's middle, whatever is drawn over it.
fn drag_handle(tab: BrowserTab, pointer: Pointer, label: Str) {
  chart = css("#chart")
  from = middle_of(tab, label, chart)
  if pointer == :finger {
    tab.finger_down(chart, from.x, from.y)
    tab.finger_move(chart, from.x + 12.0, from.y + 12.0)
    tab.finger_up()
  } else {
    tab.point_at(chart, from.x, from.y)
    tab.pointer_down()
    tab.point_at(chart, from.x + 12.0, from.y + 12.0)
    tab.pointer_up()
  }
}

fn enter_where_focused(tab: BrowserTab, control: Control, height: Height) {
  if tab.count(css("td input:focus")) == 0 { return }
  enter(tab, css("td input:focus"), if control == :height { "{height - 5}" } else { "-30" })
}

// The page has the second high's readings, and only the chosen level has been acted on.
fn Scene.expect_only_chosen(self, tab: BrowserTab, control: Control, may_miss: Bool) {
  mixed = mix(Sample.loaded_gun.readings(), @to).readings
  (lines, now) = (write_readings(mixed).lines()[1..], download(tab).lines()[1..])
  chosen = mixed.levels.find_where(level => level.height == @height)
  if chosen is some(index) and not (may_miss and now == lines) {
    (below, above) = (lines[..if control == :add { index + 1 } else { index }], lines[index + 1..])
    expect now != lines and now[..below.size] == below and now[now.size - above.size..] == above
    expect now.size == below.size + above.size + if control == :remove { 0 } else { 1 }
  } else {
    expect now == lines
  }
}

test "whatever a typed high does to the levels, each control acts on the one that's pressed" {
  set_time_limit(180s)
  (pointer, scene) = (each(Pointer.all), each(Scene.all))
  tab = open_for(pointer)
  for control in Control.all {
    label = scene.set_up(tab, control)
    tab.type("Afternoon high in °C", "{scene.to}")
    if control is :dot | :grip {
      drag_handle(tab, pointer, label)
    } else {
      press(tab, pointer, label)
    }

    if control is :height | :temperature | :dew_point {
      enter_where_focused(tab, control, scene.height)
    }

    scene.expect_only_chosen(tab, control, scene.has_row_moved and control is :add | :remove)
  }
}

test "whatever undoing a high does to the levels, the keys act on the one that had the focus" {
  set_time_limit(180s)
  scene = each(Scene.all)
  tab = open_for(:mouse)
  for control in Control.all {
    label = scene.set_up(tab, control)
    for high in [scene.to, scene.from] { enter_high(tab, "{high}") }
    tab.press_in(label, "ctrl+z")
    match control {
      :height | :temperature | :dew_point => enter_where_focused(tab, control, scene.height)
      :add | :remove => tab.press("enter")
      :dot | :grip => tab.press("left")
    }

    scene.expect_only_chosen(tab, control, false)
  }
}

test "a level that's moved is still the level that she chose" {
  pointer = each(Pointer.all)
  tab = open_for(pointer)
  enter_high(tab, "34")
  tab.type("Level 6 height", "3100")
  press(tab, pointer, "Level 6 temperature")
  enter_where_focused(tab, :temperature, 3100)
  expect reading(tab, "Temperature at 3,100 m") == "-30.0 °C"

  tab.click("Lift 100 m")
  tab.focus("Height of level 6")
  for key in ["ctrl+z", "ctrl+z", "ctrl+z", "up", "up"] { tab.press(key) }
  expect reading(tab, "Temperature at 3,020 m") == "8.9 °C"
}
