import test_tabs { css, open_tab }
import ./screen { grid_y, number, passes_through }

with test_tabs

test "the curves pass through the readings" {
  tab = open_tab("/")
  for (height, temperature, dew_point) in [
    (0, 26.5, 20.0), (3000, 8.9, -4.8), (16_000, -61.5, -80.0),
  ] {
    expect passes_through(tab, ".adjusted.curve-temperature", temperature, height)
    expect passes_through(tab, ".adjusted.curve-dew_point", dew_point, height)
  }
}

test "the warm shading lies between the bubble and the air, with cold shading above it" {
  tab = open_tab("/")
  expect passes_through(tab, ".parcel", 26.5, 0) and passes_through(tab, ".parcel", 9.0, 3000)
  expect passes_through(tab, "polygon:nth-last-of-type(2).shade-warm_in_cloud", 9.0, 3000)
  expect passes_through(tab, "polygon:nth-last-of-type(2).shade-warm_in_cloud", 8.9, 3000)
  expect passes_through(tab, "polygon:last-of-type.shade-cold", -61.5, 16_000)
}

test "the labels are at their grid lines" {
  tab = open_tab("/")
  expect tab.attribute(css("text", text: "3 km"), "y")?.to_float() == grid_y(tab, 3000)
  expect tab.attribute(css("text", text: "20°"), "x")?.to_float()
    == number(tab, "[data-degrees='20']", "x1")
}

test "the mixed layer is marked from the ground to its top, and only while there is one" {
  tab = open_tab("/")
  tab.type("Sounding", "High desert")
  expect tab.count(css(".mixed-layer")) == 0
  tab.type("Afternoon high", "33.4")
  (y, height) = (number(tab, ".mixed-layer", "y"), number(tab, ".mixed-layer", "height"))
  expect y == grid_y(tab, 3000) and (y + height).is_near(grid_y(tab, 0), 0.01)
  tab.press_in("Temperature at 4,000 m", "right")
  expect tab.count(css(".mixed-layer")) == 0
}
