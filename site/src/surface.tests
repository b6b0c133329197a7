import test_tabs { css, open_tab, wait }
import ./frame { Point }
import ./screen { figure, grid_y, headline, note, number, points, reading }

with test_tabs

test "the reported warmth breaks the lid, and a tenth of a degree less doesn't" {
  tab = open_tab("/")
  tab.type("Surface temperature", "33.5")
  expect headline(tab) != "It keeps climbing"
    and note(tab, "warmth") == "0.1° warmer than it is now"
  tab.type("Surface temperature", "33.6")
  expect headline(tab) == "It keeps climbing"
  expect figure(tab, "warmth") == "33.6 °C" and note(tab, "warmth") == "Just reached"
}

test "the dew point's slider stops at the temperature" {
  tab = open_tab("/")
  expect tab.texts(css("label strong")) == ["26.5 °C", "20.0 °C"]
  tab.type("Surface dew point", "35")
  expect reading(tab, "Dew point at 0 m") == "26.5 °C" and tab.value("Surface dew point") == "26.5"
}

test "a released bubble starts clear at the ground, and its cloud grows as it rises" {
  tab = open_tab("/")
  tab.set_frame_rate(10)
  tab.click("Release a bubble")
  expect tab.is_visible("At 0 m it's clear, and as warm as the air.")
  expect number(tab, "#sky .bubble", "cy") == grid_y(tab, 0) and tab.count(css(".cloud")) == 0

  wait(4s)
  expect tab.is_visible("At 1,290 m it's saturated, and as warm as the air.")
  expect number(tab, "#sky .bubble", "cy") == number(tab, ".marker-top", "y1")
  expect tab.count(css(".cloud")) == 1
}

test "a bubble in flight follows a change of day" {
  tab = open_tab("/")
  tab.set_frame_rate(10)
  tab.click("Release a bubble")
  wait(2s)
  tab.type("Sounding", "High desert")
  wait(2s)

  // By 224 m the bubble has cooled 2.2 degrees, and the air has warmed 1.2.
  expect tab.is_visible("At 220 m it's clear, and 3.4° colder than the air.")
}

test "a slider that's dragged to its end is kept, as one step to undo" {
  slider = each("Surface temperature", "Surface dew point")
  tab = open_tab("/")
  box = tab.bounding_box(slider)
  tab.point_at(slider, box.width * 0.7, box.height / 2.0)
  tab.pointer_down()
  for share in [0.8, 0.9, 1.1] { tab.point_at(slider, box.width * share, box.height / 2.0) }
  tab.pointer_up()
  expect tab.is_enabled("Restore morning")
  tab.click("Undo")
  expect tab.is_disabled("Restore morning") and reading(tab, "Dew point at 0 m") == "20.0 °C"
}

test "a bubble in flight rides its own path on the chart, level with the one in the sky" {
  tab = open_tab("/")
  tab.set_frame_rate(4)
  tab.type("Sounding", "Tropical coast")
  tab.click("Release a bubble")
  wait(3s)
  center = Point { x: number(tab, "#chart .bubble", "cx"), y: number(tab, "#chart .bubble", "cy") }
  expect points(tab, ".parcel").any(point => point.distance_to(center) < 3.0)
  expect center.y == number(tab, "#sky .bubble", "cy") and center.y < grid_y(tab, 3000)
}

test "a touch on a slider that's interrupted leaves no reading that can't be restored" {
  tab = open_tab("/")
  box = tab.bounding_box("Surface temperature")
  tab.finger_down("Surface temperature", box.width * 0.7, box.height / 2.0)
  tab.finger_move("Surface temperature", box.width * 0.9, box.height / 2.0)
  tab.cancel_touch()
  expect tab.is_disabled("Restore morning") and reading(tab, "Temperature at 0 m") == "26.5 °C"
}

test "Escape abandons a slider's drag, even if the mouse moves before it's let go" {
  tab = open_tab("/")
  tab.point_at("Surface temperature", 250.0, 5.0)
  tab.pointer_down()
  tab.press("escape")
  tab.point_at("Surface temperature", 253.0, 5.0)
  tab.pointer_up()
  expect reading(tab, "Temperature at 0 m") == "26.5 °C"
}

test "scrolling the page from a slider changes no reading" {
  tab = open_tab("/")
  tab.finger_down("Surface temperature", 100.0, 5.0)
  tab.finger_move("Surface temperature", 100.0, -200.0)
  tab.finger_up()
  expect reading(tab, "Temperature at 0 m") == "26.5 °C"
    and tab.value("Surface temperature") == "26.5"
}
