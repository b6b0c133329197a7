import test_tabs { BrowserTab, css, open_tab }
import ./screen { drag, grid_y, number, passes_through }

with test_tabs

// Reads a height off the chart, between two of its grid lines.
fn y_between(tab: BrowserTab, height: Int, below: Int, above: Int) -> F64 {
  share = F64(height - below) / F64(above - below)
  grid_y(tab, below) + share * (grid_y(tab, above) - grid_y(tab, below))
}

test "a storm and its markers are drawn from the cloud base to the cloud top" {
  tab = open_tab("/")
  drag(tab, 0, 26.5, 35.0)
  (base, top) = (y_between(tab, 1859, 1000, 2000), y_between(tab, 13_101, 12_000, 14_000))
  expect number(tab, ".marker-base", "y1").is_near(base, 2.5)
  expect number(tab, ".marker-top", "y1").is_near(top, 2.5)
  expect number(tab, "#above-base rect", "height").is_near(base, 2.5)

  highest = tab.bounding_boxes(css(".cloud circle")).map(box => box.y).min() else panic("no cloud")
  expect (highest - tab.bounding_box(css("#chart")).y).is_near(top, 2.5)
  expect tab.count(css(".anvil")) == 1
}

test "the warmth that's needed is marked on the ground" {
  expect passes_through(open_tab("/"), ".breakthrough", 33.6, 0)
}

test "each kind of day has its own sky" {
  tab = open_tab("/")
  for (day, expected) in [
    ("Fair weather", "cloud"), ("High desert", ""), ("Winter fog", "fog"),
    ("Tropical coast", "cloud anvil"), ("Early burst", "cloud unknown"),
  ] {
    tab.type("Sounding", day)
    drawn = ["cloud", "fog", "anvil", "unknown"].filter(part => tab.count(css("#sky .{part}")) > 0)
    expect drawn.join(" ") == expected
  }
}
