// What keeps a mixed afternoon, and what makes it her unmixed readings.
import test_tabs { open_tab }
import ./screen { download, drag, enter, enter_high, hold_and_move, mixed_depth, point_at }
import ./ways { Way, adjust_by }

with test_tabs

test "a day keeps its high and its unmixed readings through undo, a change of day and a reload" {
  tab = open_tab("/")
  morning = download(tab)
  enter_high(tab, "30")
  at_30 = download(tab)
  enter_high(tab, "34")
  at_34 = download(tab)

  enter(tab, "Level 6 temperature", "8.0")
  expect download(tab) == at_34.replace("3360,8.9", "3360,8.0") and mixed_depth(tab) == "Not mixed"
  enter_high(tab, "30")
  expect tab.value("Afternoon high in °C") == "34.0"
  tab.click("Undo")
  expect mixed_depth(tab) == "Mixed up to 1,627 m" and download(tab) == at_34

  tab.type("Sounding", "Winter fog")
  expect mixed_depth(tab) == "Not mixed" and tab.value("Afternoon high in °C") == "-2.0"
  tab.reload()
  tab.type("Sounding", "Loaded gun")
  expect download(tab) == at_34 and tab.value("Afternoon high") == "34"
  enter_high(tab, "30")
  expect download(tab) == at_30

  tab.click("Restore morning")
  expect download(tab) == morning and mixed_depth(tab) == "Not mixed"
  tab.click("Undo")
  expect tab.value("Afternoon high in °C") == "30.0" and download(tab) == at_30
}

test "every kind of adjustment makes a mixed afternoon her unmixed readings, until it's undone" {
  set_time_limit(120s)
  tab = open_tab("/")
  enter_high(tab, "34")
  mixed = download(tab)
  for way in Way.all {
    adjust_by(tab, way, 8.9)
    expect mixed_depth(tab) == "Not mixed" and download(tab).contains("1987,18.1,14.6")
    expect tab.attribute("Afternoon high", "min") == tab.value("Surface temperature")
    tab.click("Undo")
    expect mixed_depth(tab) == "Mixed up to 1,627 m" and download(tab) == mixed
  }
}

test "a press that changes nothing leaves the mixing alone" {
  tab = open_tab("/")
  enter_high(tab, "28")
  drag(tab, 3000, 8.9, 8.9)
  tab.press_in("Dew point at 1,200 m", "right")
  enter(tab, "Level 2 dew point", "40")

  // So does a drag that comes back to where it began.
  hold_and_move(tab, 3000, 8.9, 14.0)
  expect mixed_depth(tab) == "Not mixed"
  point_at(tab, 8.9, 3000)
  tab.pointer_up()
  expect mixed_depth(tab) == "Mixed up to 1,216 m"
  tab.click("Undo")
  expect mixed_depth(tab) == "Not mixed" and tab.is_disabled("Undo")
}
