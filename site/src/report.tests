// The verdict and the figures, on days that are made to show one rule. The samples' mornings are in
// samples.tests.
import test_tabs { BrowserTab, css, open_tab }
import ./readings_text { write_readings }
import ./samples { Sample }
import ./screen {
  download, enter, enter_high, figure, grid_y, headline, hold_and_move, import_readings,
  mixed_depth, note, number, passes_through, verdict,
}

with test_tabs

// The surface warmth to break through.

test "the warmth that's reached stops short of any cooler temperature that stalls" {
  tab = open_tab("/")
  import_readings(tab, "2549,22.9,14.1\n4590,4.0,3.3\n4807,2.8,-0.1\n6026,-2.8,-3.4")
  for (surface, outcome, needed, gap) in [
    ("22.9", "It keeps climbing", 22.8, "Reached: 0.1° cooler than it is now"),
    ("22.8", "It keeps climbing", 22.8, "Just reached"),
    ("22.7", "It makes a cloud, then stalls", 22.8, "0.1° warmer than it is now"),
    ("15", "It keeps climbing", 14.1, "Reached: 0.9° cooler than it is now"),
  ] {
    tab.type("Surface temperature", surface)
    expect figure(tab, "warmth") == "{needed} °C" and note(tab, "warmth") == gap
    expect headline(tab) == outcome and passes_through(tab, ".breakthrough", needed, 0)
  }
}

test "a lid that no warmth can break says so" {
  tab = open_tab("/")
  import_readings(tab, "0,20,0\n500,60,0\n2000,60,0")
  expect figure(tab, "warmth") == "Over 60.0 °C"
    and note(tab, "warmth") == "Warmth alone won't do it"
  expect tab.count(css(".breakthrough")) == 0
}

// Readings that end before the bubble does.

test "the top is unknown for a bubble that's still dry, or still coasting, where the readings end" {
  tab = open_tab("/")
  for (readings, base, why) in [
    ("0,30,0\n500,20,0", "Unknown", "Still buoyant at the highest reading"),
    ("0,10,10\n50,10,10", "0 m", "Still coasting at the highest reading"),
  ] {
    import_readings(tab, readings)
    expect figure(tab, "cloud_base") == base and figure(tab, "cloud_top") == "Unknown"
    expect note(tab, "cloud_top") == why
    expect tab.count(css(".marker-top")) == 0 and tab.count(css("#sky .unknown")) == 1
  }
}

test "a bubble that's still dry where the readings end has no cloud base, lid or cloud" {
  tab = open_tab("/")
  import_readings(tab, "0,30,0\n500,20,0")
  expect verdict(tab)
    == ["It keeps climbing", "The bubble is still dry and rising at 500 m, where the readings end."]
  expect figure(tab, "cloud_base") == "Unknown"
  expect note(tab, "cloud_base") == "Above the highest reading"
  expect figure(tab, "lid") == "–" and note(tab, "lid") == "There's no rising energy to hold down"
  expect tab.texts(css("#sky .unknown")) == ["?"] and tab.count(css("#sky :is(.cloud, .fog)")) == 0
}

test "a bubble that saturates just where the readings end isn't called dry" {
  tab = open_tab("/")
  import_readings(tab, "0,30,20\n1260,15,0")
  expect figure(tab, "cloud_base") == "1,260 m"
  expect tab.texts(css(".verdict p"))
    == ["The cloud is still growing at 1,260 m, where the readings end."]
}

const coasting = "0,30,25\n1000,20,15\n2500,10,0\n3000,18,0"

test "a shallow cloud that coasts out of the readings keeps climbing, to an unknown top" {
  tab = open_tab("/")
  import_readings(tab, coasting)
  expect verdict(tab)
    == ["It keeps climbing", "The cloud is still growing at 3,000 m, where the readings end."]
  expect figure(tab, "cloud_top") == "Unknown" and figure(tab, "warmth") == "25.0 °C"
  expect note(tab, "cloud_top") == "Still coasting at the highest reading"
  expect tab.count(css(".marker-top")) == 0 and passes_through(tab, ".breakthrough", 25.0, 0)
  expect tab.count(css("#sky.stormy .unknown")) == 1 and tab.count(css("#sky [mask] .cloud")) == 1
  expect number(tab, "#sky .bubble", "cy") == grid_y(tab, 3000)
}

test "a coasting cloud stalls if the readings go on until it runs out of energy" {
  tab = open_tab("/")
  import_readings(tab, "{coasting}\n5000,18,0")
  expect headline(tab) == "It makes a cloud, then stalls"
  expect figure(tab, "cloud_top") == "2,820 m" and figure(tab, "rising_energy") == "276 J/kg"
}

test "a deep cloud that coasts out of the readings has its top where it was last warm" {
  tab = open_tab("/")
  lines = write_readings(Sample.tropical.readings()).lines()
  import_readings(tab, lines[..lines.size - 1].join("\n"))
  expect headline(tab) == "It keeps climbing"
  expect figure(tab, "cloud_top") == "14,550 m" and figure(tab, "rising_energy") == "2,543 J/kg"
}

// Loaded gun, up to its reading at 5,600 m.
const cut_off = """
  360,26.5,20.0
  760,22.4,18.8
  1560,16.0,15.2
  1960,18.2,6.0
  2560,15.0,1.2
  3360,8.9,-4.8
  4560,-0.8,-13.5
  5960,-11.4,-24.0
  """

// The figure, its note, the chart and the sky each say something about the top.
fn expect_unknown_past_lid(tab: BrowserTab) {
  expect figure(tab, "cloud_top") == "Unknown"
  expect note(tab, "cloud_top") == "Still buoyant at the highest reading, past the lid"
  expect tab.count(css(".marker-top")) == 0 and tab.count(css(".marker-label")) == 1
  expect tab.count(css("#sky .unknown")) == 1 and tab.count(css("#sky .cloud")) == 1
}

test "a shallow cloud under a lid has no known top while the parcel is buoyant at the highest reading" {
  tab = open_tab("/")
  import_readings(tab, cut_off)
  expect verdict(tab) == [
    "It makes a cloud, then stalls",
    "The bubble saturates at 820 m, but warmer air stops it at 1,290 m.",
  ]
  expect_unknown_past_lid(tab)

  // In air this warm, the parcel gets to 5,600 m at between -4.3 and -4.2 degrees.
  enter(tab, "Level 7 temperature", "-4.2")
  expect figure(tab, "cloud_top") == "1,290 m"
  expect tab.texts(css(".marker-label")) == ["Cloud base 820 m", "Cloud top 1,290 m"]
  expect tab.count(css(".marker-top")) == 1 and tab.count(css("#sky .unknown")) == 0

  tab.press_in("Temperature at 5,600 m", "left")
  expect_unknown_past_lid(tab)
}

test "a tower under a lid has no known top while the parcel is buoyant at the highest reading" {
  tab = open_tab("/")
  import_readings(tab, "0,28,20\n1000,18,15\n4500,1,-10\n5000,20,-10\n6000,10,-20\n9000,-40,-50")
  expect_unknown_past_lid(tab)
  expect tab.texts(css(".verdict p"))
    == ["The bubble breaks through, but warmer air stops it at 4,520 m."]
}

test "the top is unknown if the readings end in buoyant air above a lid" {
  tab = open_tab("/")
  import_readings(tab, "0,26,16\n500,28,10\n5000,-20,-30")
  expect headline(tab) == "It stalls in clear air" and figure(tab, "cloud_top") == "Unknown"
  expect note(tab, "cloud_top") == "Still buoyant at the highest reading, past the lid"
}

test "rising energy that the readings cut off is given as a least amount" {
  tab = open_tab("/")
  for (readings, energy) in [
    (cut_off, "At least 383 J/kg"),
    (coasting, "At least 276 J/kg"),
    ("0,30,5\n1000,19,0", "At least 0 J/kg"),
  ] {
    import_readings(tab, readings)
    expect figure(tab, "cloud_top") == "Unknown" and figure(tab, "rising_energy") == energy
  }
}

// The afternoon high to break through.

fn high_figure(tab: BrowserTab) -> Text { "{figure(tab, "high")}: {note(tab, "high")}" }

test "the high to break through stays put as she tries highs, and a tenth less stalls" {
  tab = open_tab("/")
  expect tab.texts(css("#figure-high dt")) == ["Afternoon high to break through"]
  for (high, outcome) in [
    ("26.5", "It makes a cloud, then stalls"),
    ("50", "It keeps climbing"),
    ("36.3", "It makes a cloud, then stalls"),
    ("36.4", "It keeps climbing"),
  ] {
    tab.type("Afternoon high", high)
    expect headline(tab) == outcome and high_figure(tab) == "36.4 °C: With the lowest air mixed"
  }

  expect mixed_depth(tab) == "Mixed up to 2,165 m"
}

test "the high to break through may be needless, out of reach or unknown" {
  tab = open_tab("/")
  tab.type("Sounding", "Tropical coast")
  enter_high(tab, "33")
  expect high_figure(tab) == "29.5 °C: No warming needed"
  import_readings(tab, "0,-30,-35\n500,20,-30\n6000,10,-40")
  expect high_figure(tab) == "Over 60.0 °C: With the lowest air mixed"
  import_readings(tab, "0,30,-90\n100,-60,-90\n5000,-90,-90\n5100,-20,-90\n9000,-58.2,-90")
  expect high_figure(tab) == "Unknown: With the lowest air mixed"
}

test "moisture aloft moves only the high to break through, until it's mixed down" {
  tab = open_tab("/")
  (before, morning) = (tab.texts(css("dd.value")), download(tab))
  enter(tab, "Level 1 dew point", "10")
  expect tab.texts(css("dd.value")) == before[..5] + ["37.9 °C"]
  enter_high(tab, "34")
  expect tab.value("Level 0 dew point") == "14.2" and figure(tab, "cloud_base") == "2,480 m"
  enter_high(tab, "26.5")
  expect download(tab) == morning.replace("760,22.4,18.8", "760,22.4,10.0")
}

test "the high to break through follows a dot that's still held" {
  tab = open_tab("/")
  hold_and_move(tab, 0, 26.5, 35.0)
  expect high_figure(tab) == "35.0 °C: No warming needed"
}

// Warmth that's too slight to measure.

fn top_in_meters(tab: BrowserTab) -> Int {
  figure(tab, "cloud_top").replace(",", "").replace(" m", "").to_int() else panic("it has no top")
}

test "the top of Winter fog holds steady as the high rises by tenths" {
  tab = open_tab("/")
  tab.type("Sounding", "Winter fog")
  for high in ["-1.9", "-1.8", "-1.7", "-1.6", "-1.5", "-1.4", "-1.3", "-1.2"] {
    enter_high(tab, high)
    expect 340 <= top_in_meters(tab) <= 390
    expect figure(tab, "rising_energy") == "0 J/kg" and figure(tab, "lid") == "–"
  }

  enter_high(tab, "30.0")
  expect figure(tab, "cloud_base") == "5,000 m" and 5700 <= top_in_meters(tab) <= 5850
}

test "a slight warm layer is shaded, but has no lid and doesn't end the cloud" {
  tab = open_tab("/")
  import_readings(
    tab,
    "2406,19.7,17.3\n2580,18.7,14.6\n2943,15.8,6.9\n3470,16.9,6.7\n4550,24.4,5.6",
  )
  expect figure(tab, "cloud_base") == "310 m" and (top_in_meters(tab) - 710).abs() <= 20
  expect figure(tab, "rising_energy") == "0 J/kg" and figure(tab, "lid") == "–"
  expect note(tab, "cloud_top") == "Where the bubble settles"
  expect tab.count(css(".shade-warm_in_cloud")) == 1
}

const long_coast = """
  959,19.2,19.2
  1539,21.0,3.3
  1647,21.7,11.6
  1725,21.0,14.5
  2292,17.6,8.5
  2888,13.1,-0.9
  3203,10.1,-6.7
  3393,8.8,7.3
  3689,7.0,-8.7
  3897,5.3,2.4
  4087,4.8,-3.2
  5484,-3.0,-16.3
  6342,-7.8,-16.4
  7797,-17.1,-25.5
  8927,-24.0,-38.4
  9366,-26.7,-35.9
  11206,-36.0,-42.7
  12883,-34.7,-54.0
  13514,-35.4,-51.1
  14128,-34.6,-40.0
  16123,-32.5,-47.6
  17387,-33.3,-46.8
  """

test "a cloud that only coasts for 3 km stalls, and isn't the high to break through" {
  tab = open_tab("/")
  import_readings(tab, long_coast)
  enter_high(tab, "38.2")
  expect verdict(tab) == [
    "It makes a cloud, then stalls",
    "The bubble saturates at 3,850 m, but warmer air stops it at 6,900 m.",
  ]
  expect figure(tab, "high").replace(" °C", "").to_float() is some(high) and high > 40.0
}
