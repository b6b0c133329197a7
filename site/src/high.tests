import test_tabs { BrowserTab, css, open_tab }
import ./screen {
  download, enter_high, figure, headline, import_readings, mixed_depth, passes_through, reading,
  verdict,
}

with test_tabs

// What the field, the slider and the words beside them say.
fn control(tab: BrowserTab) -> Text {
  "{tab.value("Afternoon high in °C")}, {tab.value("Afternoon high")}, {mixed_depth(tab)}"
}

fn figures(tab: BrowserTab) -> List<Text> {
  ["cloud_base", "rising_energy", "lid"].map(name => figure(tab, name))
}

test "the verdict, figures, chart, sky, table and download all follow the high" {
  tab = open_tab("/")
  morning = download(tab).lines()
  expect control(tab) == "26.5, 26.5, Not mixed" and tab.count(css("#sky .cloud")) == 1
  tab.type("Afternoon high", "34")
  expect control(tab) == "34.0, 34, Mixed up to 1,627 m"
  expect headline(tab) == "It stalls in clear air"
  expect figures(tab) == ["2,080 m", "2,940 J/kg", "39 J/kg"]
  expect passes_through(tab, ".adjusted.curve-temperature", 34.0, 0)
  expect passes_through(tab, ".adjusted.curve-dew_point", 17.5, 0)
  expect reading(tab, "Temperature at 1,627 m") == "18.1 °C" and tab.count(css("#sky .cloud")) == 0
  expect tab.count(css("td .bubble")) == 14 and tab.value("Level 4 height") == "1627"
  expect download(tab).lines()[1..]
    == ["360,34.0,17.5", "760,30.1,16.8", "1560,22.2,15.4", "1960,18.3,14.6", "1987,18.1,14.6"]
      + morning[5..]

  // The ground's dew point only just rounds down to 17.5, and a tenth more gives these.
  tab.press_in("Dew point at 0 m", "right")
  expect figures(tab) == ["2,070 m", "2,985 J/kg", "37 J/kg"]
}

test "each high starts from the unmixed readings, and the lowest brings them back" {
  tab = open_tab("/")
  morning = download(tab)
  enter_high(tab, "34")
  enter_high(tab, "30")
  expect download(tab).lines()[1..6]
    == ["360,30.0,18.6", "760,26.1,17.9", "1560,18.2,16.4", "1707,16.8,16.1", "1960,18.2,6.0"]
  expect verdict(tab) == [
    "It makes a cloud, then stalls",
    "The bubble saturates at 1,440 m, but warmer air stops it at 1,590 m.",
  ]

  enter_high(tab, "20")
  expect control(tab) == "26.5, 26.5, Not mixed" and download(tab) == morning
  expect tab.is_disabled("Restore morning")
  expect tab.is_visible("The high can't be below the unmixed ground temperature.")
}

test "a high that's too warm stops at the end of the range, and says why" {
  tab = open_tab("/")
  enter_high(tab, "99")
  expect control(tab).starts_with("60.0, 60, ")
    and tab.is_visible("The high can't be above 60.0 °C.")

  tab.type("Sounding", "Early burst")
  for _ in 0..2 {
    enter_high(tab, "50")
    expect control(tab) == "43.0, 43, Mixed up to 6,000 m" and figure(tab, "cloud_top") == "Unknown"
  }

  expect tab.is_visible("A warmer high would mix the air above the highest reading.")
  expect ["min", "max"].map(end => tab.attribute("Afternoon high", end)) == ["28", "43"]
  import_readings(tab, "0,30,5\n1000,19,0")
  enter_high(tab, "31")
  expect control(tab) == "30.0, 30, Not mixed" and tab.is_disabled("Restore morning")
}

test "an entry that isn't in tenths of a degree changes nothing" {
  tab = open_tab("/")
  for text in ["", "warm", "34.25", "1e999"] {
    tab.type("Afternoon high in °C", text)
    tab.press("tab")
    expect control(tab) == "26.5, 26.5, Not mixed" and tab.is_disabled("Undo")
  }
}

test "an entry is one step to undo, from its own field" {
  tab = open_tab("/")
  enter_high(tab, "30")
  enter_high(tab, "34")
  tab.press("ctrl+z")
  expect control(tab) == "30.0, 30, Mixed up to 1,347 m"
  tab.press("ctrl+z")
  expect control(tab) == "26.5, 26.5, Not mixed" and tab.is_disabled("Undo")
}

test "the page follows a slide, with room for it on the chart, and the slide is one step to undo" {
  tab = open_tab("/")
  box = tab.bounding_box("Afternoon high")
  tab.point_at("Afternoon high", box.width * 0.2, box.height / 2.0)
  tab.pointer_down()
  expect headline(tab) == "It stalls in clear air"
  for share in [0.6, 1.1] {
    tab.point_at("Afternoon high", box.width * share, box.height / 2.0)
  }

  expect reading(tab, "Temperature at 0 m") == "60.0 °C" and tab.is_disabled("Undo")
  expect tab.value("Afternoon high in °C") == "60.0" and tab.value("Surface temperature") == "60"
  (dot, chart) = (tab.bounding_box("Temperature at 0 m"), tab.bounding_box(css("#chart")))
  expect dot.x + dot.width < chart.x + chart.width

  tab.pointer_up()
  tab.click("Undo")
  expect control(tab) == "26.5, 26.5, Not mixed" and tab.is_disabled("Undo")
}

test "Escape takes a slide back to the high before it" {
  tab = open_tab("/")
  enter_high(tab, "30")
  tab.point_at("Afternoon high", 200.0, 5.0)
  tab.pointer_down()
  expect mixed_depth(tab) != "Mixed up to 1,347 m"
  tab.press("escape")
  tab.point_at("Afternoon high", 220.0, 5.0)
  tab.pointer_up()
  expect control(tab) == "30.0, 30, Mixed up to 1,347 m"
}
