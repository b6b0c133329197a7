import test_tabs { BrowserTab, css, open_tab }
import ./screen {
  download, enter_high, figure, headline, import_readings, mixed_depth, reading, rows, verdict,
}

with test_tabs

const lift = "Lift 100 m"
const sink = "Sink 100 m"

fn room(tab: BrowserTab) -> Text { tab.texts(css("#room-aloft")).join("") }

// What a press does to the readings and the forecast.

test "sinking Tropical coast stops its storm, and lifting brings the morning back" {
  tab = open_tab("/")
  tab.type("Sounding", "Tropical coast")
  morning = rows(tab)
  tab.click(sink)
  sunk = rows(tab)
  expect sunk.size == 13 and sunk[..3] == ["0,29.5,24.0", "300,26.6,22.8", "900,22.4,19.2"]
  expect sunk[11..] == ["16300,-76.5,-84.8", "18000,-74.0,-88.0"]
  expect verdict(tab) == [
    "It makes a cloud, then stalls",
    "The bubble saturates at 700 m, but warmer air stops it at 870 m.",
  ]
  expect figure(tab, "high") == "30.2 °C" and reading(tab, "Temperature at 300 m") == "26.6 °C"

  tab.click(lift)
  expect rows(tab) == morning and tab.is_disabled("Restore morning")
}

test "lifts of High desert are undone one at a time, saved and restored" {
  tab = open_tab("/")
  tab.type("Sounding", "High desert")
  for _ in 0..3 { tab.click(lift) }
  expect rows(tab)[..4] == ["0,24.0,4.0", "700,23.2,1.8", "1400,18.0,0.0", "2300,10.0,-2.1"]
  expect figure(tab, "high") == "33.0 °C"
  tab.click("Undo")
  expect rows(tab)[1] == "600,24.2,2.0"
  tab.reload()
  expect rows(tab)[1] == "600,24.2,2.0"
  tab.click("Restore morning")
  expect rows(tab)[1] == "400,26.2,2.4"
}

test "lifting a mixed afternoon makes it her unmixed readings, and wears its lid away" {
  tab = open_tab("/")
  enter_high(tab, "34.0")
  mixed = rows(tab)
  expect headline(tab) == "It stalls in clear air"
  tab.click(lift)
  lifted = rows(tab)
  expect mixed_depth(tab) == "Not mixed" and lifted.size == 14
  expect lifted[..5]
    == ["0,34.0,17.5", "500,29.1,16.6", "1300,21.2,15.2", "1700,17.3,14.4", "1727,17.1,14.4"]
  expect figure(tab, "lid") == "26 J/kg"
  tab.click(lift)
  expect figure(tab, "lid") == "15 J/kg"
  tab.click(lift)
  expect figure(tab, "lid") == "6 J/kg"
  expect verdict(tab) == [
    "It keeps climbing",
    "The bubble breaks through, and its cloud towers from 2,080 m to 12,680 m.",
  ]

  for _ in 0..3 { tab.click("Undo") }
  expect mixed_depth(tab) == "Mixed up to 1,627 m" and rows(tab) == mixed
}

test "lifting Early burst leaves its highest reading, and the other days" {
  tab = open_tab("/")
  tab.type("Sounding", "Early burst")
  tab.click(lift)
  expect rows(tab)[7..] == ["5100,-10.0,-17.2", "6000,-15.8,-25.0"]
  expect figure(tab, "rising_energy") == "At least 857 J/kg"
  tab.type("Sounding", "Fair weather")
  expect rows(tab)[1] == "400,17.6,11.4" and tab.is_disabled("Restore morning")
}

// Readings that have few levels, or no room.

test "two levels can't be lifted or sunk until there's one between them" {
  tab = open_tab("/")
  import_readings(tab, "0,20,10\n1000,12,4")
  expect tab.is_disabled(lift) and tab.is_disabled(sink) and room(tab) == ""
  tab.click("Add a level above 0 m")
  tab.click(lift)
  expect rows(tab) == ["0,20.0,10.0", "600,15.0,6.8", "1000,12.0,4.0"]
}

test "the top of a mixed layer is a level to lift, even between two readings" {
  tab = open_tab("/")
  import_readings(tab, "0,20,10\n1000,12,4")
  enter_high(tab, "20.9")
  expect mixed_depth(tab) == "Mixed up to 500 m"
  tab.click(lift)
  expect rows(tab).size == 3 and rows(tab)[1].starts_with("600,15.0,")
}

test "a level stops above the ground, the page says so, and undo takes back each press" {
  tab = open_tab("/")
  tab.type("Sounding", "Winter fog")
  var seen = List<Text>()
  for (level, note) in [
    ("150,-1.6,-2.4", ""),
    ("50,-0.6,-2.2", "Some levels have no room to sink 100 m."),
    ("1,0.4,-2.0", "Some levels have no room to sink 100 m."),
  ] {
    seen.push(download(tab))
    tab.click(sink)
    expect rows(tab)[1] == level and room(tab) == note
  }

  expect rows(tab)[..3] == ["0,-2.0,-2.0", "1,0.4,-2.0", "300,7.8,-2.9"]
  for earlier in seen.reversed() {
    tab.click("Undo")
    expect download(tab) == earlier
  }
}

test "a level stops below the highest reading, and a press that would change nothing is disabled" {
  tab = open_tab("/")
  import_readings(tab, "0,20,10\n950,-119.5,-120\n1000,12,4")
  tab.click(lift)
  expect rows(tab) == ["0,20.0,10.0", "999,-120.0,-120.0", "1000,12.0,4.0"]
  expect room(tab) == "Some levels have no room to rise 100 m."
  expect tab.is_disabled(lift) and tab.is_enabled(sink)
  import_readings(tab, "0,20,10\n50,19,9\n100,18,8")
  expect room(tab) == "Some levels have no room to move 100 m."
}

// The buttons themselves.

test "the guide says which rates these are" {
  expect open_tab("/").has_text(css(".guide"), "which are the rates for clear air")
}

test "the keyboard presses the buttons again and again, and undoes that" {
  tab = open_tab("/")
  tab.focus("Afternoon high")
  for key in ["tab", "enter", "space", "enter"] { tab.press(key) }
  expect tab.is_focused(lift) and rows(tab)[1] == "700,19.4,18.2"
  for key in ["tab", "space"] { tab.press(key) }
  expect tab.is_focused(sink) and rows(tab)[1] == "600,20.4,18.4"
  tab.press("ctrl+z")
  expect rows(tab)[1] == "700,19.4,18.2"
}

test "the buttons stay under her finger as the verdict, the mixing and the note change" {
  set_time_limit(120s)
  tab = open_tab("/")
  tab.resize(each(320, 640, 960), 800)
  enter_high(tab, "34")
  tab.focus(lift)
  places = [lift, sink].map(button => tab.bounding_box(button))
  var headlines = Set<Text>()
  for button in List.filled(3, lift) + List.filled(7, sink) {
    tab.click(button)
    headlines.add(headline(tab))
    expect [lift, sink].map(it => tab.bounding_box(it)) == places
  }

  expect headlines.size > 1 and room(tab) != ""
}
