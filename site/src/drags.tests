// Ends every kind of drag in every way.
import test_tabs { BrowserTab, css, open_tab }
import ./frame { Point }
import ./screen { hold_and_move, middle_of, mixed_depth, reading }

with test_tabs

pub table Dragged | tool: Str          | control: Str             | dx: F64 | dy: F64 {
  dot             | "Move dots"        | "Temperature at 3,000 m" | 40.0    | 0.0
  grip            | "Move dots"        | "Height of level 5"      | 0.0     | -30.0
  stroke          | "Draw temperature" | "Temperature at 3,000 m" | 40.0    | -60.0
  warmth          | "Move dots"        | "Surface temperature"    | 40.0    | 0.0
  high            | "Move dots"        | "Afternoon high"         | 40.0    | 0.0
  moisture        | "Move dots"        | "Surface dew point"      | -40.0   | 0.0
}

table Ending      | is_touch: Bool | is_kept: Bool {
  released        | false          | true
  lifted          | true           | true
  brushed_by_palm | false          | true
  escape          | false          | false
  undo            | false          | false
  interrupted     | true           | false
}

fn curves(tab: BrowserTab) -> List<Text?> {
  ["temperature", "dew_point"].map(name => tab.attribute(css(".adjusted.curve-{name}"), "points"))
}

fn expect_ending(tab: BrowserTab, dragged: Dragged, ending: Ending) {
  tab.click(dragged.tool)
  before = curves(tab)

  // Places are measured in the whole page, since a handle moves as it's dragged.
  main = css("main")
  from = middle_of(tab, dragged.control, main)
  to = Point { x: from.x + dragged.dx, y: from.y + dragged.dy }
  if ending.is_touch {
    tab.finger_down(main, from.x, from.y)
    tab.finger_move(main, to.x, to.y)
  } else {
    tab.point_at(main, from.x, from.y)
    tab.pointer_down()
    tab.point_at(main, to.x, to.y)
  }

  preview = curves(tab)
  expect preview != before
  match ending {
    :released => tab.pointer_up()
    :lifted => tab.finger_up()
    :interrupted => tab.cancel_touch()
    :brushed_by_palm => {
      tab.finger_down(css("#chart"), 50.0, tab.bounding_box(css("#chart")).height - 14.0)
      tab.cancel_touch()
      tab.pointer_up()
    }
    :escape | :undo => {
      tab.press(if ending == :escape { "escape" } else { "ctrl+z" })
      tab.point_at(main, to.x + 20.0, to.y - 100.0)
      tab.pointer_up()
    }
  }

  expect curves(tab) == if ending.is_kept { preview } else { before }
  expect tab.is_enabled("Restore morning") == ending.is_kept
  if ending.is_kept { tab.click("Undo") }

  // The control still works afterward. The high starts at the left end of its range.
  tab.press_in(dragged.control, if dragged == :high { "right" } else { "left" })
  expect tab.is_enabled("Restore morning")
  tab.click("Undo")
}

test "a drag is either saved whole or dropped whole, and only its own pointer cancels it" {
  set_time_limit(180s)
  dragged = each(Dragged.all)
  tab = open_tab("/")
  for ending in Ending.all { expect_ending(tab, dragged, ending) }
}

test "a palm on a dot only hides a slide, which is still kept when she lets go" {
  tab = open_tab("/")
  tab.resize(1280, 2000)
  tab.hover("Afternoon high")
  tab.pointer_down()
  slid = mixed_depth(tab)
  expect slid != "Not mixed"

  dot = middle_of(tab, "Temperature at 9,000 m", css("#chart"))
  tab.finger_down(css("#chart"), dot.x, dot.y)
  expect mixed_depth(tab) == "Not mixed"
  tab.cancel_touch()
  expect mixed_depth(tab) == slid and tab.is_disabled("Undo")
  tab.pointer_up()
  expect mixed_depth(tab) == slid and tab.is_enabled("Undo")
}

test "a finger that scrolls from a slider leaves the mouse's drag alone" {
  tab = open_tab("/")
  hold_and_move(tab, 3000, 8.9, 14.0)
  tab.finger_down("Surface temperature", 100.0, 5.0)
  tab.cancel_touch()
  expect reading(tab, "Temperature at 3,000 m") == "14.0 °C"
  tab.pointer_up()
  expect reading(tab, "Temperature at 3,000 m") == "14.0 °C"
  expect reading(tab, "Temperature at 0 m") == "26.5 °C"
}
