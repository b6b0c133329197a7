import test_tabs { BrowserTab, css, open_tab }
import ./screen { enter_high, figure, headline, import_readings, mixed_depth, rows }

with test_tabs

test "README.md's example runs as it's shown" {
  tab = open_tab("/")
  import_readings(tab, """
    200,24,18
    1000,19,15
    1800,17,6
    5200,-10,-20
    11200,-52,-62
    14200,-58,-75
    """)
  morning = rows(tab)
  expect headline(tab) == "It stalls in clear air" and figure(tab, "high") == "33.0 °C"

  enter_high(tab, "33")
  expect mixed_depth(tab) == "Mixed up to 1,773 m" and headline(tab) == "It keeps climbing"
  expect figure(tab, "cloud_base") == "2,310 m" and figure(tab, "cloud_top") == "11,210 m"

  tab.click("Restore morning")
  expect rows(tab) == morning and headline(tab) == "It stalls in clear air"
}

test "the page fits a phone" {
  tab = open_tab("/")
  tab.resize(each(320, 390), 800)
  enter_high(tab, "60")
  for part in ["html", ".readings", ".afternoon", ".aloft", "dl", ".segmented"] {
    expect not tab.overflows_horizontally(css(part))
  }

  // A panel clips what doesn't fit, and so the page wouldn't overflow.
  panel = tab.bounding_box(css("[aria-label=Chart]"))
  for control in [
    "Move dots", "Draw temperature", "Draw dew point", "Afternoon high", "Lift 100 m", "Sink 100 m",
  ] {
    box = tab.bounding_box(control)
    expect panel.x < box.x and box.x + box.width < panel.x + panel.width
    expect not tab.overflows_horizontally(control)
  }
}

fn sizes_of_high(tab: BrowserTab) -> List<(F64, F64)> {
  [".afternoon", ".afternoon [type=range]", "#figure-high"].map(part => {
    box = tab.bounding_box(css(part))
    (box.width, box.height)
  })
}

test "the high's slider and the figures hold still as their words change" {
  tab = open_tab("/")
  tab.resize(each(320, 700, 1280), 800)
  import_readings(tab, "0,-30,-35\n500,20,-30\n6000,10,-40\n9000,-70,-80")
  expect figure(tab, "high") == "Over 60.0 °C"
  before = sizes_of_high(tab)
  for lid in ["500 m", "6,000 m"] { tab.click("Remove the level at {lid}") }
  tab.type("Afternoon high", "18")
  expect not figure(tab, "high").starts_with("Over") and mixed_depth(tab).starts_with("Mixed")
  expect sizes_of_high(tab) == before
}

test "rising energy that's cut off fits any screen, and doesn't move the sliders" {
  tab = open_tab("/")
  tab.resize(each(320, 390, 1280), 600)
  import_readings(tab, "0,30,25\n1000,20,15\n9000,-40,-50\n10000,-20,-50")
  expect not figure(tab, "rising_energy").starts_with("At least")
  before = tab.bounding_box(css("dl"))

  tab.type("Surface dew point", "29")
  expect figure(tab, "rising_energy").starts_with("At least")
  expect not tab.overflows_horizontally(css("#figure-rising_energy .value"))
  expect not tab.overflows_horizontally(css("dl"))
  after = tab.bounding_box(css("dl"))
  expect (after.width, after.height) == (before.width, before.height)
}

test "the smallest and the most extreme readings are drawn" {
  tab = open_tab("/")
  for text in ["0,9,5\n1,9,5", "6000,60,60\n46000,-120,-120", "-500,-120,-120\n39500,60,60"] {
    import_readings(tab, text)
    expect tab.count(css("#chart [role=slider]")) == 4 and headline(tab).starts_with("It ")
    expect not tab.screen().contains("NaN")
  }
}

test "random use doesn't break the page" {
  set_time_limit(120s)
  tab = open_tab("/")
  tab.run_random_steps(40)
  expect tab.count(css("#chart")) == 1
}

test "figures that are side by side on a phone line up" {
  tab = open_tab("/")
  tab.resize(320, 800)
  for day in ["Loaded gun", "Early burst", "Winter fog"] {
    tab.type("Sounding", day)
    for (left, right) in [("cloud_base", "cloud_top"), ("rising_energy", "lid")] {
      for part in ["dt", ".value", ".note"] {
        expect tab.bounding_box(css("#figure-{left} {part}")).y
          == tab.bounding_box(css("#figure-{right} {part}")).y
      }
    }
  }
}
