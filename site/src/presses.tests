// A press goes to the level that she pressed, even if it ends an entry that changes the levels.
import test_tabs { BrowserTab, css, open_blank_tab }
import ./screen { download, enter_high, figure, headline, reading }

with test_tabs

type Pointer = mouse | finger

fn open_for(pointer: Pointer) -> BrowserTab {
  tab = open_blank_tab()
  if pointer == :finger {
    tab.add_touch_screen()
    tab.resize(390, 800)
  }

  tab.visit("/")
  tab
}

// The pointer stays where it is, whatever moves under it.
fn press(tab: BrowserTab, pointer: Pointer, control: Str) {
  if pointer == :finger { return tab.tap(control) }
  tab.hover(control)
  tab.pointer_down()
  tab.pointer_up()
}

test "after a high is typed, a press on a temperature edits that level" {
  pointer = each(Pointer.all)
  tab = open_for(pointer)
  tab.type("Afternoon high in °C", "34")
  press(tab, pointer, "Level 5 temperature")
  tab.type(css("input:focus"), "8.0")
  tab.press("enter")
  expect reading(tab, "Temperature at 3,000 m") == "8.0 °C"
  expect reading(tab, "Temperature at 2,200 m") == "15.0 °C"
  expect headline(tab) == "It stalls in clear air" and figure(tab, "lid") == "34 J/kg"
}

test "after a high is typed, Remove takes no other level" {
  pointer = each(Pointer.all)
  tab = open_for(pointer)
  altitudes = download(tab).lines()[1..].map(line => "\n{line.cut(',').0},")
  enter_high(tab, "30")
  tab.type("Afternoon high in °C", "42")
  press(tab, pointer, "Remove the level at 2,200 m")
  expect reading(tab, "Temperature at 0 m") == "42.0 °C"
  left = download(tab)
  for altitude in altitudes { expect left.contains(altitude) or altitude == "\n2560," }
}
