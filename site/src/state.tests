import test_tabs { BrowserTab, css, open_tab }
import ./screen {
  download, drag, enter, enter_high, hold_and_move, import_readings, mixed_depth, point_at, reading,
}

with test_tabs

test "a whole drag is one step to undo, and a click is none" {
  tab = open_tab("/")
  hold_and_move(tab, 0, 26.5, 30.0)
  point_at(tab, 35.0, 0)
  tab.pointer_up()
  drag(tab, 0, 35.0, 35.0)
  tab.press("ctrl+z")
  expect reading(tab, "Temperature at 0 m") == "26.5 °C" and tab.is_disabled("Undo")
  tab.press("ctrl+shift+z")
  expect reading(tab, "Temperature at 0 m") == "35.0 °C" and tab.is_disabled("Redo")
}

test "restoring can be undone" {
  tab = open_tab("/")
  tab.type("Surface temperature", "31")
  tab.click("Restore morning")
  tab.click("Undo")
  expect reading(tab, "Temperature at 0 m") == "31.0 °C"
  tab.click("Redo")
  expect reading(tab, "Temperature at 0 m") == "26.5 °C"
}

test "undoing in the middle of a drag doesn't put one day's readings into another" {
  tab = open_tab("/")
  tab.type("Sounding", "Fair weather")
  hold_and_move(tab, 0, 22.0, 30.0)
  tab.press("ctrl+z")
  point_at(tab, 35.0, 0)
  tab.pointer_up()
  expect reading(tab, "Temperature at 0 m") == "26.5 °C" and tab.is_disabled("Restore morning")
}

test "adjustments and the morning's readings both outlast a reload" {
  tab = open_tab("/")
  import_readings(tab, "100,21.3,14.7\n1100,13.9,8.1")
  tab.type("Surface temperature", "31")
  tab.type("Sounding", "Winter fog")
  tab.reload()
  expect reading(tab, "Temperature at 0 m") == "-2.0 °C"
  tab.type("Sounding", "Your readings")
  tab.reload()
  expect reading(tab, "Temperature at 0 m") == "31.0 °C"
  tab.click("Restore morning")
  expect reading(tab, "Temperature at 0 m") == "21.3 °C"
}

test "saved readings that break a rule aren't loaded" {
  (good, bad) = each((`"dew_point":18.8`, `"dew_point":28.8`), (`"height":400`, `"height":1200`))
  tab = open_tab("/")
  tab.type("Surface temperature", "31")
  stored = tab.stored(:local, "desk") else panic("nothing was saved")
  tab.store(:local, "desk", stored.replace(good, bad), is_heard: false)
  tab.reload()
  expect reading(tab, "Temperature at 0 m") == "26.5 °C"
}

test "a saved desk isn't loaded if a sample's morning was altered, whether or not it's open" {
  tab = open_tab("/")
  tab.type("Surface temperature", "31")
  tab.type("Sounding", each("Loaded gun", "Winter fog"))
  stored = tab.stored(:local, "desk") else panic("nothing was saved")
  tab.store(
    :local,
    "desk",
    stored.replace(`"temperature":26.5`, `"temperature":26.6`),
    is_heard: false,
  )
  tab.reload()
  tab.type("Sounding", "Loaded gun")
  expect reading(tab, "Temperature at 0 m") == "26.5 °C"
}

type Way = drag | stroke | arrow_key | slider | entry | add | remove

// `aloft` is the temperature of the day's level at 3,000 m.
fn adjust_by(tab: BrowserTab, way: Way, aloft: F64) {
  match way {
    :drag => drag(tab, 3000, aloft, 14.0)
    :stroke => {
      tab.click("Draw dew point")
      point_at(tab, -9.0, 2000)
      tab.pointer_down()
      point_at(tab, -9.0, 4000)
      tab.pointer_up()
      tab.click("Move dots")
    }
    :arrow_key => tab.press_in("Height of level 1", "up")
    :slider => tab.type("Surface temperature", "12")
    :entry => enter(tab, "Level 1 temperature", "3.3")
    :add => tab.click("Add a level above 0 m")
    :remove => tab.click("Remove the level at 3,000 m")
  }
}

fn adjust_in_every_way(tab: BrowserTab, aloft: F64) {
  var seen = Set.of([download(tab)])
  for way in Way.all {
    adjust_by(tab, way, aloft)
    seen.add(download(tab))
  }

  expect seen.size == Way.all.size + 1
}

test "after every kind of change, restoring downloads the very file that a day began with" {
  set_time_limit(120s)
  own = "height_m,temperature_c,dew_point_c\n100,21.3,14.7\n1100,13.9,8.1\n3100,2.5,-6.0\n9100,-40.1,-52.0\n"
  tab = open_tab("/")
  sample = download(tab)
  adjust_in_every_way(tab, 8.9)
  import_readings(tab, own)
  adjust_in_every_way(tab, 2.5)

  import_readings(tab, "0,9,5\n500,8,5")
  for button in ["Undo", "Undo", "Undo", "Redo"] { tab.click(button) }
  tab.reload()
  for (day, morning) in [("Loaded gun", sample), ("Your readings", own)] {
    tab.type("Sounding", day)
    tab.click("Restore morning")
    expect download(tab) == morning
  }
}

test "two tabs show the same desk, and one can't undo or drag over the other's work" {
  (first, second) = (open_tab("/"), open_tab("/"))
  first.type("Surface temperature", "31")
  hold_and_move(first, 0, 31.0, 35.0)
  second.type("Surface dew point", "15")
  first.pointer_up()
  expect reading(first, "Temperature at 0 m") == "31.0 °C"
    and reading(first, "Dew point at 0 m") == "15.0 °C"
  expect first.is_disabled("Undo")
}

test "a tab that slept through another's import doesn't erase it" {
  (asleep, other) = (open_tab("/"), open_tab("/", browser: "other"))
  import_readings(other, "100,21.3,14.7\n1100,13.9,8.1")
  asleep.store(:local, "desk", other.stored(:local, "desk"), is_heard: false)
  asleep.press_in("Temperature at 0 m", "right")
  asleep.reload()
  expect reading(asleep, "Temperature at 0 m") == "21.3 °C"
}

// Gives the tab something to undo, redo and restore, and then has it miss a save.
fn expect_to_catch_up(tab: BrowserTab, newer: Str, change: fn()) {
  tab.store(:local, "desk", none)
  for key in ["right", "right", "ctrl+z"] { tab.press_in("Temperature at 0 m", key) }
  tab.store(:local, "desk", newer, is_heard: false)
  change()
  expect tab.stored(:local, "desk") == newer
  expect reading(tab, "Temperature at 0 m") == "21.3 °C" and tab.is_disabled("Undo")
  expect tab.texts(css("[data-kind]"))
    == ["Another tab had newer work, which is shown now. Your last change wasn't made. ×"]
  tab.reload()
}

test "no control saves over work that its tab hasn't seen" {
  set_time_limit(180s)
  tab = open_tab("/")
  import_readings(tab, "100,21.3,14.7\n1100,13.9,8.1")
  newer = tab.stored(:local, "desk") else panic("nothing was saved")
  for way in Way.all {
    expect_to_catch_up(tab, newer, () => adjust_by(tab, way, 8.9))
  }

  for button in ["Undo", "Redo", "Restore morning", "Lift 100 m", "Sink 100 m"] {
    expect_to_catch_up(tab, newer, () => tab.click(button))
  }

  expect_to_catch_up(tab, newer, () => tab.type("Afternoon high", "34"))
  expect_to_catch_up(tab, newer, () => enter_high(tab, "34"))
  expect_to_catch_up(tab, newer, () => tab.type("Sounding", "Winter fog"))
  expect_to_catch_up(tab, newer, () => import_readings(tab, "0,9,5\n9,9,5"))
}

test "the page still works when nothing can be saved" {
  tab = open_tab("/")
  if each(false, true) { tab.type("Surface dew point", "15") }
  tab.set_storage_full(true)
  tab.type("Surface temperature", "31")
  expect reading(tab, "Temperature at 0 m") == "31.0 °C"
  tab.press_in("Temperature at 0 m", "right")
  expect reading(tab, "Temperature at 0 m") == "31.1 °C"
}

test "she's told when her saved import can't be read" {
  tab = open_tab("/")
  import_readings(tab, "100,21.3,14.7\n1100,13.9,8.1")
  stored = tab.stored(:local, "desk") else panic("nothing was saved")
  tab.store(:local, "desk", stored.replace("26.5", "26.6"), is_heard: false)
  tab.reload()
  expect tab.has_text(css("main"), "Your saved work couldn't be read")
}

test "whatever makes saved work unreadable, she's warned before it's replaced, and it's set aside" {
  set_time_limit(120s)
  tab = open_tab("/")
  warning = css("main > [role=alert].alert")
  expect tab.count(warning) == 0
  tab.type("Surface temperature", "31")
  stored = tab.stored(:local, "desk") else panic("nothing was saved")
  for damaged in [
    stored.replace("loaded_gun", "newer_sample"),
    stored.replace("18.8", "28.8"),
    stored.replace("}", ""),
  ] {
    tab.store(:local, "desk", damaged)
    expect tab.count(warning) == 1
    tab.reload()
    expect tab.count(warning) == 1 and tab.stored(:local, "desk") == damaged
    tab.type("Surface temperature", "31")
    expect tab.count(warning) == 0 and tab.stored(:local, "desk.unread") == damaged
    tab.store(:local, "desk.unread", none)
  }
}

test "a tab that slept through a save that it can't read warns her too" {
  tab = open_tab("/")
  tab.type("Surface temperature", "31")
  tab.store(:local, "desk", "from a newer version", is_heard: false)
  tab.press_in("Temperature at 0 m", "right")
  expect tab.stored(:local, "desk") == "from a newer version"
  expect tab.has_text(css("main"), "Your saved work couldn't be read")
}

test "a day keeps its high and its unmixed readings through undo, a change of day and a reload" {
  tab = open_tab("/")
  morning = download(tab)
  enter_high(tab, "30")
  at_30 = download(tab)
  enter_high(tab, "34")
  at_34 = download(tab)

  enter(tab, "Level 6 temperature", "8.0")
  expect download(tab) == at_34.replace("3360,8.9", "3360,8.0") and mixed_depth(tab) == "Not mixed"
  enter_high(tab, "30")
  expect tab.value("Afternoon high in °C") == "34.0"
  tab.click("Undo")
  expect mixed_depth(tab) == "Mixed up to 1,627 m" and download(tab) == at_34

  tab.type("Sounding", "Winter fog")
  expect mixed_depth(tab) == "Not mixed" and tab.value("Afternoon high in °C") == "-2.0"
  tab.reload()
  tab.type("Sounding", "Loaded gun")
  expect download(tab) == at_34 and tab.value("Afternoon high") == "34"
  enter_high(tab, "30")
  expect download(tab) == at_30

  tab.click("Restore morning")
  expect download(tab) == morning and mixed_depth(tab) == "Not mixed"
  tab.click("Undo")
  expect tab.value("Afternoon high in °C") == "30.0" and download(tab) == at_30
}

test "every kind of adjustment makes a mixed afternoon her unmixed readings, until it's undone" {
  set_time_limit(120s)
  tab = open_tab("/")
  enter_high(tab, "34")
  mixed = download(tab)
  for way in Way.all {
    adjust_by(tab, way, 8.9)
    expect mixed_depth(tab) == "Not mixed" and download(tab).contains("1987,18.1,14.6")
    expect tab.attribute("Afternoon high", "min") == tab.value("Surface temperature")
    tab.click("Undo")
    expect mixed_depth(tab) == "Mixed up to 1,627 m" and download(tab) == mixed
  }
}

test "a press that changes nothing leaves the mixing alone" {
  tab = open_tab("/")
  enter_high(tab, "28")
  drag(tab, 3000, 8.9, 8.9)
  tab.press_in("Dew point at 1,200 m", "right")
  enter(tab, "Level 2 dew point", "40")

  // So does a drag that comes back to where it began.
  hold_and_move(tab, 3000, 8.9, 14.0)
  expect mixed_depth(tab) == "Not mixed"
  point_at(tab, 8.9, 3000)
  tab.pointer_up()
  expect mixed_depth(tab) == "Mixed up to 1,216 m"
  tab.click("Undo")
  expect mixed_depth(tab) == "Not mixed" and tab.is_disabled("Undo")
}

test "another tab's change drops a high that's half typed or being slid" {
  (tab, other) = (open_tab("/"), open_tab("/"))
  tab.type("Afternoon high in °C", "40")
  other.type("Surface dew point", "15")
  tab.press("tab")
  expect mixed_depth(tab) == "Not mixed" and mixed_depth(other) == "Not mixed"

  tab.point_at("Afternoon high", 300.0, 5.0)
  tab.pointer_down()
  enter_high(other, "30")
  tab.point_at("Afternoon high", 320.0, 5.0)
  tab.pointer_up()
  expect [mixed_depth(tab), mixed_depth(other)] == ["Mixed up to 1,347 m", "Mixed up to 1,347 m"]
}

test "presses in two tabs add up, and a press drops a drag that's under way" {
  (tab, other) = (open_tab("/"), open_tab("/"))
  other.click("Lift 100 m")
  hold_and_move(tab, 0, 26.5, 30.0)
  tab.press_in("Lift 100 m", "enter")
  tab.pointer_up()
  for each_tab in [tab, other] {
    expect reading(each_tab, "Temperature at 0 m") == "26.5 °C"
    expect reading(each_tab, "Temperature at 600 m") == "20.4 °C"
  }
}

// Her own readings with a warmer ground, as the page saved them before it had a high.
const saved_without_high = `{"day":null,"sounding":{"morning":{"elevation":100,"levels":[`
  + `{"height":0,"temperature":21.3,"dew_point":14.7},`
  + `{"height":1000,"temperature":13.9,"dew_point":8.1}]},"adjusted":{"elevation":100,"levels":[`
  + `{"height":0,"temperature":31.0,"dew_point":14.7},`
  + `{"height":1000,"temperature":13.9,"dew_point":8.1}]}},"set_aside":[]}`

test "work that was saved before there was a high opens as it was left" {
  tab = open_tab("/")
  tab.store(:local, "desk", saved_without_high, is_heard: false)
  tab.reload()
  expect download(tab).lines()[1..] == ["100,31.0,14.7", "1100,13.9,8.1"]
  expect mixed_depth(tab) == "Not mixed" and tab.value("Afternoon high in °C") == "31.0"
  tab.click("Restore morning")
  expect reading(tab, "Temperature at 0 m") == "21.3 °C"
}
