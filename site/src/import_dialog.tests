import test_tabs { becomes_true, css, open_tab, role }
import ./screen { figure, headline, import_readings, reading }

with test_tabs

test "imported readings are the morning that restoring brings back" {
  tab = open_tab("/")
  import_readings(tab, "100,21.3,14.7\n1100,13.9,8.1")
  tab.type("Surface temperature", "5")
  tab.type("Sounding", "Winter fog")
  tab.type("Sounding", "Your readings")
  expect reading(tab, "Dew point at 0 m") == "5.0 °C"

  tab.click("Restore morning")
  expect reading(tab, "Dew point at 0 m") == "14.7 °C"
    and reading(tab, "Temperature at 1,000 m") == "13.9 °C"
}

test "a mistake is pointed out, and the text is kept if the dialog is closed" {
  tab = open_tab("/")
  import_readings(tab, "0,20,10\n500,15,16")
  expect tab.has_text(role(:alert), "Line 2: The dew point can't be above the temperature.")
  tab.press("escape")
  expect tab.is_disabled("Undo")
  tab.click("Import")
  expect tab.value(css("#readings-text")) == "0,20,10\n500,15,16"
}

test "one reading is refused, and after an import the dialog keeps its text and warns of replacing" {
  warning = "These replace the readings that you imported before."
  tab = open_tab("/")
  tab.click("Import")
  expect not tab.has_text(css("dialog"), "replace")
  tab.type(css("#readings-text"), "350,24.5,17")
  tab.click("Use these")
  expect tab.texts(css("dialog [role=alert]")) == ["Give at least two readings."]

  tab.type(css("#readings-text"), "350,24.5,17\n900,20,15")
  tab.click("Use these")
  tab.click("Import")
  expect tab.value(css("#readings-text")) == "350,24.5,17\n900,20,15" and tab.is_visible(warning)
}

test "other units and a missing ground are refused, and her work is left as it was" {
  tab = open_tab("/")
  import_readings(tab, "100,21.3,14.7\n1100,13.9,8.1")
  tab.type("Surface temperature", "25")
  tab.type("Surface temperature", "26")
  tab.click("Undo")
  saved = tab.stored(:local, "desk") else panic("nothing was saved")

  wrong_units = "Line 1: Heights have to be in meters, and temperatures in °C."
  for (readings, complaint) in [
    ("height_ft,temperature_c,dew_point_c\n0,30,22\n3281,20,15\n19685,-15,-25", wrong_units),
    ("Height (m), Temp (°F), Dew (°F)\n0,55,50\n1000,43,38", wrong_units),
    (
      "height_m,temperature_c,dew_point_c\nNaN,NaN,NaN\n760,22.4,18.8\n1560,16,15.2",
      "Line 2: A reading is missing here.",
    ),
  ] {
    import_readings(tab, readings)
    expect tab.texts(css("dialog [role=alert]")) == [complaint]
    tab.click("Cancel")
    expect reading(tab, "Temperature at 0 m") == "25.0 °C" and tab.stored(:local, "desk") == saved
  }

  tab.click("Redo")
  expect reading(tab, "Temperature at 0 m") == "26.0 °C"
  tab.click("Restore morning")
  expect reading(tab, "Temperature at 0 m") == "21.3 °C"
}

test "a heading is skipped if a unit or NaN is only part of a word in it" {
  tab = open_tab("/")
  import_readings(tab, """
    Afternoon flight from Nantes
    height_m,temperature_c,dew_point_c
    0,30,22
    1000,20,15
    6000,-15,-25
    """)
  expect headline(tab) == "It keeps climbing" and figure(tab, "cloud_base") == "1,020 m"
}

test "a file can be opened, adjusted and downloaded" {
  tab = open_tab("/")
  tab.add_file("noon.csv", "text/csv", "\u{feff}100,21.3,14.7\n1100,13.9,8.1".bytes)
  tab.click("Import")
  tab.type(css("input[type=file]"), "noon.csv")
  tab.click("Use these")
  tab.type("Surface temperature", "25")
  tab.click("Download")
  expect tab.downloads()[0].body
    == "height_m,temperature_c,dew_point_c\n100,25.0,14.7\n1100,13.9,8.1\n".bytes
}

test "a file that isn't UTF-8 is refused, and the dialog keeps its earlier text" {
  tab = open_tab("/")
  tab.add_file("noon.csv", "text/csv", [0xb0, 0x43, 0x0a, 0x30])
  tab.click("Import")
  tab.type(css("#readings-text"), "350,24.5,17")
  tab.type(css("input[type=file]"), "noon.csv")
  expect becomes_true(5s, () => tab.is_visible("That file couldn't be read as text."))
  expect tab.value(css("#readings-text")) == "350,24.5,17"
  tab.click("Cancel")
  expect tab.is_disabled("Undo")
}
