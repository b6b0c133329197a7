// Work that's kept in the browser, and what happens when it can't be saved or read.
import test_tabs { css, open_tab }
import ./screen { download, enter_high, import_readings, mixed_depth, reading }

with test_tabs

test "adjustments and the morning's readings both outlast a reload" {
  tab = open_tab("/")
  import_readings(tab, "100,21.3,14.7\n1100,13.9,8.1")
  tab.type("Surface temperature", "31")
  tab.type("Sounding", "Winter fog")
  tab.reload()
  expect reading(tab, "Temperature at 0 m") == "-2.0 °C"
  tab.type("Sounding", "Your readings")
  tab.reload()
  expect reading(tab, "Temperature at 0 m") == "31.0 °C"
  tab.click("Restore morning")
  expect reading(tab, "Temperature at 0 m") == "21.3 °C"
}

// Her own readings with a warmer ground, as the page saved them before it had a high.
const saved_without_high = `{"day":null,"sounding":{"morning":{"elevation":100,"levels":[`
  + `{"height":0,"temperature":21.3,"dew_point":14.7},`
  + `{"height":1000,"temperature":13.9,"dew_point":8.1}]},"adjusted":{"elevation":100,"levels":[`
  + `{"height":0,"temperature":31.0,"dew_point":14.7},`
  + `{"height":1000,"temperature":13.9,"dew_point":8.1}]}},"set_aside":[]}`

test "work that was saved before there was a high opens as it was left" {
  tab = open_tab("/")
  tab.store(:local, "desk", saved_without_high, is_heard: false)
  tab.reload()
  expect download(tab).lines()[1..] == ["100,31.0,14.7", "1100,13.9,8.1"]
  expect mixed_depth(tab) == "Not mixed" and tab.value("Afternoon high in °C") == "31.0"
  tab.click("Restore morning")
  expect reading(tab, "Temperature at 0 m") == "21.3 °C"
}

// Her own readings with a drier ground and a high. The unmixed readings are saved as "adjusted".
const saved_with_high = `{"sounding":{"morning":{"elevation":100,"levels":[`
  + `{"height":0,"temperature":21.3,"dew_point":14.7},`
  + `{"height":1000,"temperature":13.9,"dew_point":8.1}]},"adjusted":{"elevation":100,"levels":[`
  + `{"height":0,"temperature":21.3,"dew_point":12.0},`
  + `{"height":1000,"temperature":13.9,"dew_point":8.1}]},"afternoon_high":22.5},"set_aside":[]}`

test "work that was saved with a high opens as it was left, and is saved under the same names" {
  tab = open_tab("/")
  tab.store(:local, "desk", saved_with_high, is_heard: false)
  tab.reload()
  expect mixed_depth(tab) == "Mixed up to 500 m"
  enter_high(tab, "21.3")
  expect download(tab).lines()[1..] == ["100,21.3,12.0", "1100,13.9,8.1"]
  tab.click("Undo")
  expect tab.stored(:local, "desk") == saved_with_high
}

test "the page still works when nothing can be saved" {
  tab = open_tab("/")
  if each(false, true) { tab.type("Surface dew point", "15") }
  tab.set_storage_full(true)
  tab.type("Surface temperature", "31")
  expect reading(tab, "Temperature at 0 m") == "31.0 °C"
  tab.press_in("Temperature at 0 m", "right")
  expect reading(tab, "Temperature at 0 m") == "31.1 °C"
}

test "saved readings that break a rule aren't loaded" {
  (good, bad) = each((`"dew_point":18.8`, `"dew_point":28.8`), (`"height":400`, `"height":1200`))
  tab = open_tab("/")
  tab.type("Surface temperature", "31")
  stored = tab.stored(:local, "desk") else panic("nothing was saved")
  tab.store(:local, "desk", stored.replace(good, bad), is_heard: false)
  tab.reload()
  expect reading(tab, "Temperature at 0 m") == "26.5 °C"
}

test "a saved desk isn't loaded if a sample's morning was altered, whether or not it's open" {
  tab = open_tab("/")
  tab.type("Surface temperature", "31")
  tab.type("Sounding", each("Loaded gun", "Winter fog"))
  stored = tab.stored(:local, "desk") else panic("nothing was saved")
  tab.store(
    :local,
    "desk",
    stored.replace(`"temperature":26.5`, `"temperature":26.6`),
    is_heard: false,
  )
  tab.reload()
  tab.type("Sounding", "Loaded gun")
  expect reading(tab, "Temperature at 0 m") == "26.5 °C"
}

test "she's told when her saved import can't be read" {
  tab = open_tab("/")
  import_readings(tab, "100,21.3,14.7\n1100,13.9,8.1")
  stored = tab.stored(:local, "desk") else panic("nothing was saved")
  tab.store(:local, "desk", stored.replace("26.5", "26.6"), is_heard: false)
  tab.reload()
  expect tab.has_text(css("main"), "Your saved work couldn't be read")
}

test "whatever makes saved work unreadable, she's warned before it's replaced, and it's set aside" {
  set_time_limit(120s)
  tab = open_tab("/")
  warning = css("main > [role=alert].alert")
  expect tab.count(warning) == 0
  tab.type("Surface temperature", "31")
  stored = tab.stored(:local, "desk") else panic("nothing was saved")
  for damaged in [
    stored.replace("loaded_gun", "newer_sample"),
    stored.replace("18.8", "28.8"),
    stored.replace("}", ""),
  ] {
    tab.store(:local, "desk", damaged)
    expect tab.count(warning) == 1
    tab.reload()
    expect tab.count(warning) == 1 and tab.stored(:local, "desk") == damaged
    tab.type("Surface temperature", "31")
    expect tab.count(warning) == 0 and tab.stored(:local, "desk.unread") == damaged
    tab.store(:local, "desk.unread", none)
  }
}
