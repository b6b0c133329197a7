import test_tabs { css, open_tab }
import ./screen { headline, import_readings }

with test_tabs

test "the page fits a phone" {
  tab = open_tab("/")
  tab.resize(390, 800)
  expect not tab.overflows_horizontally(css("html"))
  expect not tab.overflows_horizontally(css(".readings"))
}

test "the smallest and the most extreme readings are drawn" {
  tab = open_tab("/")
  for text in ["0,9,5\n1,9,5", "6000,60,60\n46000,-120,-120", "-500,-120,-120\n39500,60,60"] {
    import_readings(tab, text)
    expect tab.count(css("#chart [role=slider]")) == 4 and headline(tab).starts_with("It ")
    expect not tab.screen().contains("NaN")
  }
}

test "random use doesn't break the page" {
  set_time_limit(120s)
  tab = open_tab("/")
  tab.run_random_steps(40)
  expect tab.count(css("#chart")) == 1
}
