import test_tabs { BrowserTab, css, open_tab }
import ./screen { drag, enter, import_readings, reading, row, rows }

with test_tabs

test "the table and the chart follow each other" {
  tab = open_tab("/")
  drag(tab, 3000, 8.9, 5.0)
  expect row(tab, 5) == "3000,5.0,-4.8" and tab.texts(css("td small")) == ["was 8.9"]
  enter(tab, "Level 5 dew point", "-12.3")
  expect reading(tab, "Dew point at 3,000 m") == "-12.3 °C"
}

test "the bubble's temperatures are the reference's, and are marked where it's cold" {
  tab = open_tab("/")
  expect tab.texts(css("td .bubble"))[7..] == ["9.0", "12.6", "15.2", "16.9", "22.6", "26.5"]
  expect tab.texts(css("td .bubble.cold"))[2..] == ["12.6", "15.2"]
}

test "an entry that would break a rule stops at the limit, and says why" {
  tab = open_tab("/")
  for _ in 0..2 {
    enter(tab, "Level 1 dew point", "40")
    enter(tab, "Level 1 height", "5000")
    expect row(tab, 1) == "1199,22.4,22.4"
  }

  expect tab.is_visible("The dew point can't be above the temperature.")
  expect tab.is_visible("A level has to stay between its neighbors.")
}

test "an entry that isn't a temperature changes nothing" {
  tab = open_tab("/")
  for text in ["", "warm", "99", "1e999"] {
    tab.type("Level 1 temperature", text)
    tab.press("tab")
    expect row(tab, 1) == "400,22.4,18.8" and tab.is_disabled("Undo")
  }
}

test "a height that's typed with decimals changes nothing" {
  tab = open_tab("/")
  enter(tab, "Level 1 height", "500.0")
  tab.press("tab")
  expect row(tab, 1) == "400,22.4,18.8" and tab.is_disabled("Undo")
}

test "restoring brings back every reading after levels are added, removed, moved and changed" {
  tab = open_tab("/")
  original = rows(tab)
  tab.click("Add a level above 400 m")
  expect row(tab, 2) == "800,19.2,17.0"
  tab.click("Remove the level at 1,600 m")
  tab.click("Remove the level at 1,200 m")
  expect row(tab, 3) == "2200,15.0,1.2"
  enter(tab, "Level 3 height", "2500")
  enter(tab, "Level 0 temperature", "3")

  tab.click("Restore morning")
  expect rows(tab) == original and original.size == 13
}

test "an entry that's left half typed is kept when a drag begins" {
  tab = open_tab("/")
  tab.type("Level 1 temperature", "21.0")
  drag(tab, 0, 26.5, 30.0)
  expect row(tab, 0) == "0,30.0,20.0" and row(tab, 1) == "400,21.0,18.8"
}

test "Ctrl+Z after a mistyped temperature brings back the dew point that it pushed down" {
  tab = open_tab("/")
  enter(tab, "Level 0 temperature", "3")
  tab.press("ctrl+z")
  tab.press("tab")
  expect row(tab, 0) == "0,26.5,20.0"
}

test "the keys undo and redo any entry, from its own field or the next" {
  set_time_limit(120s)
  tab = open_tab("/")
  for (field, text, entered) in [
    ("height", "500", "500,22.4,18.8"), ("height", "5000", "1199,22.4,18.8"),
    ("temperature", "3", "400,3.0,3.0"), ("dew point", "40", "400,22.4,22.4"),
  ] {
    for key in ["enter", "tab"] {
      tab.type("Level 1 {field}", text)
      tab.press(key)
      tab.press("ctrl+z")
      expect row(tab, 1) == "400,22.4,18.8" and tab.is_disabled("Restore morning")
      tab.press("ctrl+shift+z")
      expect row(tab, 1) == entered and tab.is_enabled("Restore morning")
      tab.press("ctrl+z")
    }
  }
}

test "while an entry is being typed, Ctrl+Z takes back only the typing" {
  tab = open_tab("/")
  drag(tab, 0, 26.5, 30.0)
  for text in ["5", "-"] {
    tab.type("Level 1 temperature", text)
    tab.press("ctrl+z")
    expect row(tab, 0) == "0,30.0,20.0" and row(tab, 1) == "400,22.4,18.8"
  }

  tab.press("ctrl+z")
  expect row(tab, 0) == "0,26.5,20.0"
}

test "the longest hint of what a reading was is shown whole or not at all" {
  set_time_limit(120s)
  tab = open_tab("/")
  import_readings(tab, "0,20,10\n1000,-100,-108.8")
  enter(tab, "Level 1 temperature", "-110")
  for (width, is_shown) in [
    (320, false), (768, true), (960, false), (1024, false), (1150, false), (1154, true),
    (1280, true),
  ] {
    tab.resize(width, 800)
    expect tab.is_visible("was -100.0") == is_shown and tab.is_visible("was -108.8") == is_shown
    for column in [2, 3] {
      expect not tab.overflows_horizontally(css("tr:has(small) td:nth-child({column})"))
    }
  }
}
