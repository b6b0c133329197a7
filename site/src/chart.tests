import test_tabs { css, open_tab }
import ./screen {
  drag, figure, grid_y, headline, hold_and_move, passes_through, point_at, reading, row, spot,
}

with test_tabs

test "warming the ground breaks the lid while the dot is still held" {
  tab = open_tab("/")
  hold_and_move(tab, 0, 26.5, 35.0)
  expect reading(tab, "Temperature at 0 m") == "35.0 °C"
  expect headline(tab) == "It keeps climbing" and figure(tab, "cloud_base") == "1,860 m"

  tab.pointer_up()
  point_at(tab, 10.0, 0)
  expect passes_through(tab, ".adjusted.curve-temperature", 35.0, 0)
  expect passes_through(tab, ".morning.curve-temperature", 26.5, 0)
}

test "a dragged dew point stops at the temperature" {
  tab = open_tab("/")
  drag(tab, 3000, -4.8, 15.0)
  expect reading(tab, "Dew point at 3,000 m") == "8.9 °C"
  expect reading(tab, "Temperature at 3,000 m") == "8.9 °C"
}

test "a dew point that the temperature pushes aside springs back" {
  tab = open_tab("/")
  hold_and_move(tab, 3000, 8.9, -10.0)
  expect reading(tab, "Dew point at 3,000 m") == "-10.0 °C"
  point_at(tab, 5.0, 3000)
  tab.pointer_up()
  expect reading(tab, "Dew point at 3,000 m") == "-4.8 °C"
}

test "overlapping dots part in the direction of the drag" {
  (to, temperature, dew_point) = each((5.0, "5.0 °C", "-2.0 °C"), (-9.0, "-2.0 °C", "-9.0 °C"))
  tab = open_tab("/")
  tab.type("Sounding", "Winter fog")
  drag(tab, 0, -2.0, to)
  expect reading(tab, "Temperature at 0 m") == temperature
    and reading(tab, "Dew point at 0 m") == dew_point
}

test "a level can be dragged up, but not past the next" {
  tab = open_tab("/")
  tab.hover("Height of level 5")
  tab.pointer_down()
  tab.point_at(css("#chart"), 300.0, grid_y(tab, 4000))
  expect reading(tab, "Height of level 5") == "4,000 m"
  tab.point_at(css("#chart"), 300.0, -50.0)
  tab.pointer_up()
  expect reading(tab, "Height of level 5") == "4,199 m"
    and reading(tab, "Height of level 6") == "4,200 m"
}

test "a click beside a dot, or a drag from empty space, changes nothing" {
  tab = open_tab("/")
  drag(tab, 3000, 10.0, 10.0)
  drag(tab, 3000, -30.0, 8.0)
  expect tab.is_disabled("Restore morning")
}

test "Escape abandons a drag" {
  tab = open_tab("/")
  hold_and_move(tab, 0, 26.5, 35.0)
  tab.press("escape")
  point_at(tab, 36.0, 0)
  tab.pointer_up()
  expect reading(tab, "Temperature at 0 m") == "26.5 °C"
}

test "a second finger doesn't take over a drag, and an interrupted touch abandons it" {
  tab = open_tab("/")
  (from, to, other) = (spot(tab, 26.5, 0), spot(tab, 35.0, 0), spot(tab, 8.9, 3000))
  tab.finger_down(css("#chart"), from.x, from.y)
  tab.finger_move(css("#chart"), to.x, to.y)
  tab.finger_down(css("#chart"), other.x, other.y, finger: 2)
  tab.finger_move(css("#chart"), other.x - 40.0, other.y, finger: 2)
  tab.finger_up(finger: 2)
  expect reading(tab, "Temperature at 0 m") == "35.0 °C"

  tab.cancel_touch()
  expect reading(tab, "Temperature at 0 m") == "26.5 °C" and tab.is_disabled("Restore morning")
}

test "a palm that brushes the chart doesn't cancel the mouse's drag" {
  tab = open_tab("/")
  hold_and_move(tab, 0, 26.5, 35.0)
  tab.finger_down(css("#chart"), 100.0, 100.0)
  tab.cancel_touch()
  tab.pointer_up()
  expect reading(tab, "Temperature at 0 m") == "35.0 °C"
}

test "the arrow keys go on from where a drag ended" {
  tab = open_tab("/")
  drag(tab, 0, 26.5, 30.0)
  tab.press("shift+right")
  tab.press("left")
  expect reading(tab, "Temperature at 0 m") == "30.9 °C"
  tab.press_in("Height of level 1", "down")
  expect reading(tab, "Height of level 1") == "390 m"
}

test "the keys move a grip by 10 m or 100 m, as far as the next level, and not with Ctrl" {
  tab = open_tab("/")
  tab.press_in("Height of level 1", "shift+up")
  expect row(tab, 1) == "500,22.4,18.8"
  for _ in 0..7 { tab.press("shift+up") }
  expect row(tab, 1) == "1199,22.4,18.8"
  tab.press("ctrl+down")
  expect row(tab, 1) == "1199,22.4,18.8"
  tab.press("down")
  expect row(tab, 1) == "1189,22.4,18.8" and reading(tab, "Height of level 1") == "1,189 m"
}

test "each day keeps its adjustments until it's restored" {
  tab = open_tab("/")
  drag(tab, 0, 26.5, 12.0)
  tab.type("Sounding", "Fair weather")
  expect tab.is_disabled("Restore morning")
  tab.type("Sounding", "Loaded gun")
  expect reading(tab, "Dew point at 0 m") == "12.0 °C"

  tab.click("Restore morning")
  expect reading(tab, "Temperature at 0 m") == "26.5 °C"
    and reading(tab, "Dew point at 0 m") == "20.0 °C"
}

test "a stroke up the chart redraws the levels that it crosses, and no others" {
  tab = open_tab("/")
  tab.click("Draw temperature")
  point_at(tab, 10.0, 1000)
  tab.pointer_down()
  point_at(tab, 10.0, 4000)
  tab.pointer_up()

  heights = ["400", "1,200", "1,600", "2,200", "3,000", "4,200"]
  drawn = heights.map(height => reading(tab, "Temperature at {height} m"))
  expect drawn == ["22.4 °C", "10.0 °C", "10.0 °C", "10.0 °C", "10.0 °C", "-0.8 °C"]
  expect reading(tab, "Dew point at 1,200 m") == "10.0 °C"
}

test "a dew point that's drawn from the ground up stays at or below the temperature" {
  tab = open_tab("/")
  tab.click("Draw dew point")
  point_at(tab, 21.0, 0)
  tab.pointer_down()
  point_at(tab, 21.0, 2000)
  tab.pointer_up()

  drawn = ["0", "400", "1,200", "1,600"].map(height => reading(tab, "Dew point at {height} m"))
  expect drawn == ["21.0 °C", "21.0 °C", "16.0 °C", "18.2 °C"]
}

test "a stroke that doubles back leaves the dew point as it found it" {
  tab = open_tab("/")
  tab.click("Draw temperature")
  point_at(tab, -15.0, 2000)
  tab.pointer_down()
  point_at(tab, -15.0, 4000)
  expect reading(tab, "Dew point at 3,000 m") == "-15.0 °C"
  point_at(tab, 5.0, 4000)
  point_at(tab, 5.0, 2000)
  tab.pointer_up()
  expect reading(tab, "Dew point at 3,000 m") == "-4.8 °C"
}
