// A finger slides without taking the focus, so a field may still have typing in it.
import test_tabs { BrowserTab, css, open_tab }
import ./drags { Dragged }
import ./screen { figure, headline, middle_of, mixed_depth, open_phone, reading }

with test_tabs

// Closes in on a high, as she would by watching it.
fn slide_high_to(tab: BrowserTab, wanted: F64) {
  box = tab.bounding_box("Afternoon high")
  var left = 0.0, right = box.width
  tab.finger_down("Afternoon high", 8.0, box.height / 2.0)
  for _ in 0..12 {
    middle = (left + right) / 2.0
    tab.finger_move("Afternoon high", middle, box.height / 2.0)
    high = tab.value("Afternoon high").to_float() else panic("a slider has a number")
    if high == wanted { break }
    if high < wanted { left = middle } else { right = middle }
  }

  tab.finger_up()
}

test "a temperature that's typed before the high is slid goes to its own level, and is mixed" {
  tab = open_phone()
  tab.tap("Level 5 temperature")
  tab.type("Level 5 temperature", "8.0")
  slide_high_to(tab, 35.0)
  tab.tap("Release a bubble")
  expect reading(tab, "Temperature at 3,000 m") == "8.0 °C"
  expect reading(tab, "Temperature at 2,200 m") == "15.0 °C"
  expect mixed_depth(tab) == "Mixed up to 1,851 m"
  expect headline(tab) == "It stalls in clear air" and figure(tab, "lid") == "24 J/kg"
}

test "a high that's slid to replaces one that was typed before it" {
  tab = open_phone()
  tab.type("Afternoon high in °C", "34")
  slide_high_to(tab, 38.0)
  expect tab.value("Afternoon high in °C") == "38.0"
  tab.tap("Release a bubble")
  tab.reload()
  expect tab.value("Afternoon high in °C") == "38.0" and mixed_depth(tab) == "Mixed up to 2,863 m"
  expect headline(tab) == "It keeps climbing"
}

table Entry    | field: Str             | text: Str {
  high         | "Afternoon high in °C" | "34"
  height       | "Level 5 height"       | "3100"
  temperature  | "Level 5 temperature"  | "8"
  dew_point    | "Level 0 dew point"    | "15"
  not_a_number | "Level 5 temperature"  | "-"
}

// From the morning, she types and then slides. This returns what the field then shows, and what's
// saved once she has left it and after each undo.
fn ending(tab: BrowserTab, entry: Entry, dragged: Dragged, with_enter: Bool) -> List<Text?> {
  tab.click(dragged.tool)
  main = css("main")
  from = middle_of(tab, dragged.control, main)
  tab.type(entry.field, entry.text)
  if with_enter { tab.press("enter") }
  tab.finger_down(main, from.x, from.y)

  // The chart is tall here, so a stroke has to go twice as far to reach the next level.
  tab.finger_move(main, from.x + 2.0 * dragged.dx, from.y + 2.0 * dragged.dy)
  tab.finger_up()

  var seen: List<Text?> = [tab.value("Afternoon high in °C")]
  tab.click("Move dots")
  while tab.is_enabled("Undo") {
    seen.push(tab.stored(:local, "desk"))
    tab.click("Undo")
  }

  seen
}

test "any slide by touch, after typing in any field, ends as if she had pressed Enter first" {
  set_time_limit(180s)
  dragged = each(Dragged.all)
  tab = open_tab("/")

  // The whole page is in sight, so that typing doesn't scroll a slider away.
  tab.resize(1280, 2000)
  for entry in Entry.all {
    expected = ending(tab, entry, dragged, true)
    expect expected.size == if entry == :not_a_number { 2 } else { 3 }
    expect ending(tab, entry, dragged, false) == expected
  }
}

test "a finger that scrolls from an empty part of the chart leaves her typing alone" {
  tab = open_phone()
  tab.type("Afternoon high in °C", "3")
  tab.finger_down(css("#chart"), 20.0, 200.0)
  tab.finger_move(css("#chart"), 20.0, 100.0)
  tab.finger_up()
  expect tab.is_focused("Afternoon high in °C") and tab.value("Afternoon high in °C") == "3"
}
