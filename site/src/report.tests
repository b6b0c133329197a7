import test_tabs { css, open_tab }
import ./screen { figure, headline, note }

with test_tabs

// forecast.tests checks the numbers behind these against the reference.
test "a capped day reports a shallow cloud, and what it would take to break through" {
  tab = open_tab("/")
  expect tab.texts(css(".verdict *")) == [
    "It makes a cloud, then stalls",
    "The bubble saturates at 820 m, but warmer air stops it at 1,290 m.",
  ]
  expect tab.texts(css("dd.value")) == ["820 m", "1,290 m", "2,545 J/kg", "105 J/kg", "33.6 °C"]
  expect note(tab, "warmth") == "7.1° warmer than it is now"
  expect note(tab, "cloud_top") == "Past the lid, it would reach 12,240 m"
}

test "a bubble that stalls has a base that it doesn't reach, and no top" {
  tab = open_tab("/")
  tab.type("Sounding", "High desert")
  expect headline(tab) == "It stalls in clear air"
  expect tab.texts(css("dd.value")) == ["2,540 m", "No cloud", "0 J/kg", "–", "33.3 °C"]
  expect note(tab, "cloud_base") == "If the bubble could get that high"
}

test "a storm has warmth to spare" {
  tab = open_tab("/")
  tab.type("Sounding", "Tropical coast")
  expect tab.is_visible("The bubble breaks through, and its cloud towers from 700 m to 14,550 m.")
  expect figure(tab, "warmth") == "29.3 °C" and note(tab, "warmth") == "Reached, with 0.2° to spare"
}

test "saturated surface air is fog" {
  tab = open_tab("/")
  tab.type("Sounding", "Winter fog")
  expect headline(tab) == "It makes fog, then stalls" and figure(tab, "cloud_base") == "0 m"
}

test "the top is unknown when the balloon burst below it" {
  tab = open_tab("/")
  tab.type("Sounding", "Early burst")
  expect headline(tab) == "It keeps climbing" and figure(tab, "cloud_top") == "Unknown"
  expect note(tab, "cloud_top") == "Still buoyant at the highest reading"
}
