// What the page says of each sample's morning. forecast.tests checks the numbers behind this
// against reference/forecast.py, and physics.tests checks them against the slow model.
import test_tabs { BrowserTab, css, open_tab }
import ./breakthrough { HighNeeded, high_needed }
import ./forecast { Forecast }
import ./screen { headline, note, verdict }
import ./wording { Figure }

table headline_of(sample: Sample) -> Str {
  :loaded_gun   => "It makes a cloud, then stalls"
  :fair_weather => "It makes a cloud, then stalls"
  :tropical     => "It keeps climbing"
  :desert       => "It stalls in clear air"
  :winter_fog   => "It makes fog, then stalls"
  :early_burst  => "It keeps climbing"
}

// The cloud's base and top, the rising energy, the lid, the surface warmth and the afternoon high.
table figures_of(sample: Sample) -> Str {
  :loaded_gun   => "820 m; 1,290 m; 2,545 J/kg; 105 J/kg; 33.6 °C; 36.4 °C"
  :fair_weather => "1,130 m; 2,080 m; 38 J/kg; 0 J/kg; 32.6 °C; 46.0 °C"
  :tropical     => "700 m; 14,550 m; 2,543 J/kg; 8 J/kg; 29.3 °C; 29.5 °C"
  :desert       => "2,540 m; No cloud; 0 J/kg; –; 33.3 °C; 33.4 °C"
  :winter_fog   => "0 m; 340 m; 0 J/kg; –; 30.3 °C; 51.5 °C"
  :early_burst  => "1,140 m; Unknown; At least 811 J/kg; 7 J/kg; 27.8 °C; 28.0 °C"
}

fn high_needed_by(sample: Sample) -> HighNeeded { high_needed(sample.readings()) }

test high_needed_by {
  :loaded_gun   => :mixed_to(36.4)
  :fair_weather => :mixed_to(46.0)
  :tropical     => :no_warming(29.5)
  :desert       => :mixed_to(33.4)
  :winter_fog   => :mixed_to(51.5)
  :early_burst  => :no_warming(28.0)
}

test "each sample's forecast is put into its headline and figures" {
  sample = each(Sample.all)
  (morning, high) = (Forecast(sample.readings()), high_needed_by(sample))
  figures = Figure.all.map(figure => figure.value(morning, high))
  expect wording.verdict(morning).headline == headline_of(sample)
  expect figures.join("; ") == figures_of(sample)
}

test "the page shows each sample's headline and figures, starting with Loaded gun's"
    with test_tabs {
  tab = open_tab("/")
  for sample in Sample.all {
    if sample != :loaded_gun { tab.type("Sounding", sample.title) }
    expect headline(tab) == headline_of(sample)
    expect tab.texts(css("dd.value")).join("; ") == figures_of(sample)
  }
}

test "Loaded gun has a shallow cloud, and says what it would take to break through" with test_tabs {
  tab = open_tab("/")
  expect verdict(tab) == [
    "It makes a cloud, then stalls",
    "The bubble saturates at 820 m, but warmer air stops it at 1,290 m.",
  ]
  expect note(tab, "warmth") == "7.1° warmer than it is now"
  expect note(tab, "cloud_top") == "Past the lid, it would reach 12,240 m"
}

fn open_day(title: Str) -> BrowserTab {
  tab = open_tab("/")
  tab.type("Sounding", title)
  tab
}

test "Tropical coast's storm has passed the warmth that it needs" with test_tabs {
  tab = open_day("Tropical coast")
  expect tab.is_visible("The bubble breaks through, and its cloud towers from 700 m to 14,550 m.")
  expect note(tab, "warmth") == "Reached: 0.2° cooler than it is now"
}

test "High desert has a cloud base that its bubble doesn't reach" with test_tabs {
  expect note(open_day("High desert"), "cloud_base") == "If the bubble could get that high"
}

test "Early burst's top is unknown, since its balloon burst below it" with test_tabs {
  expect note(open_day("Early burst"), "cloud_top") == "Still buoyant at the highest reading"
}
