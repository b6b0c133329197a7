import test_tabs { open_tab }
import ./screen { drag, hold_and_move, import_readings, point_at, reading }

with test_tabs

test "a whole drag is one step to undo, and a click is none" {
  tab = open_tab("/")
  hold_and_move(tab, 0, 26.5, 30.0)
  point_at(tab, 35.0, 0)
  tab.pointer_up()
  drag(tab, 0, 35.0, 35.0)
  tab.press("ctrl+z")
  expect reading(tab, "Temperature at 0 m") == "26.5 °C" and tab.is_disabled("Undo")
  tab.press("ctrl+shift+z")
  expect reading(tab, "Temperature at 0 m") == "35.0 °C" and tab.is_disabled("Redo")
}

test "restoring can be undone" {
  tab = open_tab("/")
  tab.type("Surface temperature", "31")
  tab.click("Restore morning")
  tab.click("Undo")
  expect reading(tab, "Temperature at 0 m") == "31.0 °C"
  tab.click("Redo")
  expect reading(tab, "Temperature at 0 m") == "26.5 °C"
}

test "undoing in the middle of a drag doesn't put one day's readings into another" {
  tab = open_tab("/")
  tab.type("Sounding", "Fair weather")
  hold_and_move(tab, 0, 22.0, 30.0)
  tab.press("ctrl+z")
  point_at(tab, 35.0, 0)
  tab.pointer_up()
  expect reading(tab, "Temperature at 0 m") == "26.5 °C" and tab.is_disabled("Restore morning")
}

test "adjustments and the morning's readings both outlast a reload" {
  tab = open_tab("/")
  import_readings(tab, "100,21.3,14.7\n1100,13.9,8.1")
  tab.type("Surface temperature", "31")
  tab.type("Sounding", "Winter fog")
  tab.reload()
  expect reading(tab, "Temperature at 0 m") == "-2.0 °C"
  tab.type("Sounding", "Your readings")
  tab.reload()
  expect reading(tab, "Temperature at 0 m") == "31.0 °C"
  tab.click("Restore morning")
  expect reading(tab, "Temperature at 0 m") == "21.3 °C"
}

test "saved readings that break a rule aren't loaded" {
  (good, bad) = each((`"dew_point":18.8`, `"dew_point":28.8`), (`"height":400`, `"height":1200`))
  tab = open_tab("/")
  tab.type("Surface temperature", "31")
  stored = tab.stored(:local, "desk") else panic("nothing was saved")
  tab.store(:local, "desk", stored.replace(good, bad), is_heard: false)
  tab.reload()
  expect reading(tab, "Temperature at 0 m") == "26.5 °C"
}

test "two tabs show the same desk, and one can't undo or drag over the other's work" {
  (first, second) = (open_tab("/"), open_tab("/"))
  first.type("Surface temperature", "31")
  hold_and_move(first, 0, 31.0, 35.0)
  second.type("Surface dew point", "15")
  first.pointer_up()
  expect reading(first, "Temperature at 0 m") == "31.0 °C"
    and reading(first, "Dew point at 0 m") == "15.0 °C"
  expect first.is_disabled("Undo")
}

test "the page still works when nothing can be saved" {
  tab = open_tab("/")
  tab.set_storage_full(true)
  tab.type("Surface temperature", "31")
  expect reading(tab, "Temperature at 0 m") == "31.0 °C"
}
