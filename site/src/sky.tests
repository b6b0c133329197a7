import test_tabs { BrowserTab, css, open_tab }
import ./screen { drag, grid_y, import_readings, number, passes_through, verdict }

with test_tabs

// Reads a height off the chart, between two of its grid lines.
fn y_between(tab: BrowserTab, height: Int, below: Int, above: Int) -> F64 {
  share = F64(height - below) / F64(above - below)
  grid_y(tab, below) + share * (grid_y(tab, above) - grid_y(tab, below))
}

test "a storm and its markers are drawn from the cloud base to the cloud top" {
  tab = open_tab("/")
  drag(tab, 0, 26.5, 35.0)
  (base, top) = (y_between(tab, 1859, 1000, 2000), y_between(tab, 13_101, 12_000, 14_000))
  expect number(tab, ".marker-base", "y1").is_near(base, 2.5)
  expect number(tab, ".marker-top", "y1").is_near(top, 2.5)
  expect number(tab, "#above-base rect", "height").is_near(base, 2.5)

  highest = tab.bounding_boxes(css(".cloud circle")).map(box => box.y).min() else panic("no cloud")
  expect (highest - tab.bounding_box(css("#chart")).y).is_near(top, 2.5)
  expect tab.count(css(".anvil")) == 1
}

test "the warmth that's needed is marked on the ground" {
  expect passes_through(open_tab("/"), ".breakthrough", 33.6, 0)
}

fn parts_drawn(tab: BrowserTab, parts: [Str]) -> Text {
  parts.filter(part => tab.count(css("#sky .{part}")) > 0).join(" ")
}

test "each kind of day has its own sky" {
  tab = open_tab("/")
  for (day, expected) in [
    ("Fair weather", "cloud"), ("High desert", ""), ("Winter fog", "fog"),
    ("Tropical coast", "cloud anvil"), ("Early burst", "cloud unknown"),
  ] {
    tab.type("Sounding", day)
    expect parts_drawn(tab, ["cloud", "fog", "anvil", "unknown"]) == expected
  }
}

test "a low tower only rains, and a tall one has an anvil and lightning too" {
  tab = open_tab("/")
  import_readings(tab, "0,28,20\n1000,18,15\n4500,1,-10\n5000,20,-10\n6000,14,-20")
  expect verdict(tab)[1]
    == "The bubble breaks through, and its cloud towers from 1,010 m to 4,520 m."
  expect parts_drawn(tab, ["rain", "anvil", "lightning"]) == "rain"
  tab.type("Sounding", "Tropical coast")
  expect parts_drawn(tab, ["rain", "anvil", "lightning"]) == "rain anvil lightning"
}
