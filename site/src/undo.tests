// Taking changes back, by Undo or by restoring the morning.
import test_tabs { BrowserTab, open_tab }
import ./screen { download, drag, hold_and_move, import_readings, point_at, reading }
import ./ways { Way, adjust_by }

with test_tabs

test "a whole drag is one step to undo, and a click is none" {
  tab = open_tab("/")
  hold_and_move(tab, 0, 26.5, 30.0)
  point_at(tab, 35.0, 0)
  tab.pointer_up()
  drag(tab, 0, 35.0, 35.0)
  tab.press("ctrl+z")
  expect reading(tab, "Temperature at 0 m") == "26.5 °C" and tab.is_disabled("Undo")
  tab.press("ctrl+shift+z")
  expect reading(tab, "Temperature at 0 m") == "35.0 °C" and tab.is_disabled("Redo")
}

test "undo goes back 200 presses of an arrow key, and restoring goes back further" {
  set_time_limit(180s)
  tab = open_tab("/")
  dot = "Temperature at 16,000 m"
  tab.focus(dot)
  for _ in 0..201 { tab.press("right") }
  expect reading(tab, dot) == "-41.4 °C"

  for _ in 0..199 { tab.press("ctrl+z") }
  expect tab.is_enabled("Undo")
  tab.click("Undo")
  expect tab.is_disabled("Undo") and reading(tab, dot) == "-61.4 °C"
  tab.click("Restore morning")
  expect reading(tab, dot) == "-61.5 °C"
}

test "restoring can be undone" {
  tab = open_tab("/")
  tab.type("Surface temperature", "31")
  tab.click("Restore morning")
  tab.click("Undo")
  expect reading(tab, "Temperature at 0 m") == "31.0 °C"
  tab.click("Redo")
  expect reading(tab, "Temperature at 0 m") == "26.5 °C"
}

test "undoing in the middle of a drag doesn't put one day's readings into another" {
  tab = open_tab("/")
  tab.type("Sounding", "Fair weather")
  hold_and_move(tab, 0, 22.0, 30.0)
  tab.press("ctrl+z")
  point_at(tab, 35.0, 0)
  tab.pointer_up()
  expect reading(tab, "Temperature at 0 m") == "26.5 °C" and tab.is_disabled("Restore morning")
}

fn adjust_in_every_way(tab: BrowserTab, aloft: F64) {
  var seen = Set.of([download(tab)])
  for way in Way.all {
    adjust_by(tab, way, aloft)
    seen.add(download(tab))
  }

  expect seen.size == Way.all.size + 1
}

test "after every kind of change, restoring downloads the very file that a day began with" {
  set_time_limit(120s)
  own = "height_m,temperature_c,dew_point_c\n100,21.3,14.7\n1100,13.9,8.1\n3100,2.5,-6.0\n9100,-40.1,-52.0\n"
  tab = open_tab("/")
  sample = download(tab)
  adjust_in_every_way(tab, 8.9)
  import_readings(tab, own)
  adjust_in_every_way(tab, 2.5)

  import_readings(tab, "0,9,5\n500,8,5")
  for button in ["Undo", "Undo", "Undo", "Redo"] { tab.click(button) }
  tab.reload()
  for (day, morning) in [("Loaded gun", sample), ("Your readings", own)] {
    tab.type("Sounding", day)
    tab.click("Restore morning")
    expect download(tab) == morning
  }
}
