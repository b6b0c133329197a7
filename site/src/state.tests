import test_tabs { open_tab }
import ./screen { drag, hold_and_move, point_at, reading }

with test_tabs

test "a whole drag is one step to undo, and a click is none" {
  tab = open_tab("/")
  hold_and_move(tab, 0, 26.5, 30.0)
  point_at(tab, 35.0, 0)
  tab.pointer_up()
  drag(tab, 0, 35.0, 35.0)
  tab.press("ctrl+z")
  expect reading(tab, "Temperature at 0 m") == "26.5 °C" and tab.is_disabled("Undo")
  tab.press("ctrl+shift+z")
  expect reading(tab, "Temperature at 0 m") == "35.0 °C" and tab.is_disabled("Redo")
}

test "restoring can be undone" {
  tab = open_tab("/")
  tab.type("Surface temperature", "31")
  tab.click("Restore morning")
  tab.click("Undo")
  expect reading(tab, "Temperature at 0 m") == "31.0 °C"
  tab.click("Redo")
  expect reading(tab, "Temperature at 0 m") == "26.5 °C"
}

test "undoing in the middle of a drag doesn't put one day's readings into another" {
  tab = open_tab("/")
  tab.type("Sounding", "Fair weather")
  hold_and_move(tab, 0, 22.0, 30.0)
  tab.press("ctrl+z")
  point_at(tab, 35.0, 0)
  tab.pointer_up()
  expect reading(tab, "Temperature at 0 m") == "26.5 °C" and tab.is_disabled("Restore morning")
}
