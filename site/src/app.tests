import test_tabs { css, open_tab }
import ./screen { figure, headline, import_readings }

with test_tabs

test "the page fits a phone" {
  tab = open_tab("/")
  tab.resize(390, 800)
  expect not tab.overflows_horizontally(css("html"))
  expect not tab.overflows_horizontally(css(".readings"))
}

test "rising energy that's cut off fits any screen, and doesn't move the sliders" {
  tab = open_tab("/")
  tab.resize(each(320, 390, 1280), 600)
  import_readings(tab, "0,30,25\n1000,20,15\n9000,-40,-50\n10000,-20,-50")
  expect not figure(tab, "rising_energy").starts_with("At least")
  before = tab.bounding_box(css("dl"))

  tab.type("Surface dew point", "29")
  expect figure(tab, "rising_energy").starts_with("At least")
  expect not tab.overflows_horizontally(css("#figure-rising_energy .value"))
  expect not tab.overflows_horizontally(css("dl"))
  after = tab.bounding_box(css("dl"))
  expect (after.width, after.height) == (before.width, before.height)
}

test "the smallest and the most extreme readings are drawn" {
  tab = open_tab("/")
  for text in ["0,9,5\n1,9,5", "6000,60,60\n46000,-120,-120", "-500,-120,-120\n39500,60,60"] {
    import_readings(tab, text)
    expect tab.count(css("#chart [role=slider]")) == 4 and headline(tab).starts_with("It ")
    expect not tab.screen().contains("NaN")
  }
}

test "random use doesn't break the page" {
  set_time_limit(120s)
  tab = open_tab("/")
  tab.run_random_steps(40)
  expect tab.count(css("#chart")) == 1
}
