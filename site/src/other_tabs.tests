// Two tabs that share a desk, including one that has slept through a save.
import test_tabs { BrowserTab, css, open_tab }
import ./screen { enter_high, hold_and_move, import_readings, mixed_depth, reading, row }
import ./ways { Way, adjust_by }

with test_tabs

test "two tabs show the same desk, and one can't undo or drag over the other's work" {
  (first, second) = (open_tab("/"), open_tab("/"))
  first.type("Surface temperature", "31")
  hold_and_move(first, 0, 31.0, 35.0)
  second.type("Surface dew point", "15")
  first.pointer_up()
  expect reading(first, "Temperature at 0 m") == "31.0 °C"
    and reading(first, "Dew point at 0 m") == "15.0 °C"
  expect first.is_disabled("Undo")
}

test "presses in two tabs add up, and a press drops a drag that's under way" {
  (tab, other) = (open_tab("/"), open_tab("/"))
  other.click("Lift 100 m")
  hold_and_move(tab, 0, 26.5, 30.0)
  tab.press_in("Lift 100 m", "enter")
  tab.pointer_up()
  for each_tab in [tab, other] {
    expect reading(each_tab, "Temperature at 0 m") == "26.5 °C"
    expect reading(each_tab, "Temperature at 600 m") == "20.4 °C"
  }
}

test "another tab's change drops a high that's half typed or being slid" {
  (tab, other) = (open_tab("/"), open_tab("/"))
  tab.type("Afternoon high in °C", "40")
  other.type("Surface dew point", "15")
  tab.press("tab")
  expect mixed_depth(tab) == "Not mixed" and mixed_depth(other) == "Not mixed"

  tab.point_at("Afternoon high", 300.0, 5.0)
  tab.pointer_down()
  enter_high(other, "30")
  tab.point_at("Afternoon high", 320.0, 5.0)
  tab.pointer_up()
  expect [mixed_depth(tab), mixed_depth(other)] == ["Mixed up to 1,347 m", "Mixed up to 1,347 m"]
}

test "an entry that's half typed doesn't land on another level when a second tab removes one" {
  (tab, other) = (open_tab("/"), open_tab("/"))
  tab.type("Level 5 temperature", "1.0")
  other.click("Remove the level at 400 m")
  tab.press("enter")
  expect reading(tab, "Temperature at 4,200 m") == "-0.8 °C"
}

test "whatever another tab changes, no field carries its typing over to the new readings" {
  set_time_limit(120s)
  (tab, other) = (open_tab("/"), open_tab("/"))
  for (field, text) in [("height", "1300"), ("temperature", "-30"), ("dew point", "-30")] {
    for button in ["Add a level above 0 m", "Restore morning", none] {
      tab.type("Level 3 {field}", text)
      if button is some(name) { other.click(name) } else { other.press_in("Sounding", "down") }

      saved = other.stored(:local, "desk")
      tab.press("tab")
      expect row(tab, 3) == row(other, 3) and tab.stored(:local, "desk") == saved
    }
  }
}

test "a tab that slept through another's import doesn't erase it" {
  (asleep, other) = (open_tab("/"), open_tab("/", browser: "other"))
  import_readings(other, "100,21.3,14.7\n1100,13.9,8.1")
  asleep.store(:local, "desk", other.stored(:local, "desk"), is_heard: false)
  asleep.press_in("Temperature at 0 m", "right")
  asleep.reload()
  expect reading(asleep, "Temperature at 0 m") == "21.3 °C"
}

// Gives the tab something to undo, redo and restore, and then has it miss a save.
fn expect_to_catch_up(tab: BrowserTab, newer: Str, change: fn()) {
  tab.store(:local, "desk", none)
  for key in ["right", "right", "ctrl+z"] { tab.press_in("Temperature at 0 m", key) }
  tab.store(:local, "desk", newer, is_heard: false)
  change()
  expect tab.stored(:local, "desk") == newer
  expect reading(tab, "Temperature at 0 m") == "21.3 °C" and tab.is_disabled("Undo")
  expect tab.texts(css("[data-kind]"))
    == ["Another tab had newer work, which is shown now. Your last change wasn't made. ×"]
  tab.reload()
}

test "no control saves over work that its tab hasn't seen" {
  set_time_limit(180s)
  tab = open_tab("/")
  import_readings(tab, "100,21.3,14.7\n1100,13.9,8.1")
  newer = tab.stored(:local, "desk") else panic("nothing was saved")
  for way in Way.all {
    expect_to_catch_up(tab, newer, () => adjust_by(tab, way, 8.9))
  }

  for button in ["Undo", "Redo", "Restore morning", "Lift 100 m", "Sink 100 m"] {
    expect_to_catch_up(tab, newer, () => tab.click(button))
  }

  expect_to_catch_up(tab, newer, () => tab.type("Afternoon high", "34"))
  expect_to_catch_up(tab, newer, () => enter_high(tab, "34"))
  expect_to_catch_up(tab, newer, () => tab.type("Sounding", "Winter fog"))
  expect_to_catch_up(tab, newer, () => import_readings(tab, "0,9,5\n9,9,5"))
}

test "a tab that slept through a save that it can't read warns her" {
  tab = open_tab("/")
  tab.type("Surface temperature", "31")
  tab.store(:local, "desk", "from a newer version", is_heard: false)
  tab.press_in("Temperature at 0 m", "right")
  expect tab.stored(:local, "desk") == "from a newer version"
  expect tab.has_text(css("main"), "Your saved work couldn't be read")
}
