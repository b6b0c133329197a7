// Reads and works the page as a person would. The chart is read against its own grid lines, and not
// by the code that draws it.
import test_tabs { BrowserTab, becomes_true, css, open_blank_tab }
import ./frame { Point }

pub fn open_phone() -> BrowserTab {
  tab = open_blank_tab()
  tab.add_touch_screen()
  tab.resize(390, 800)
  tab.visit("/")
  tab
}

// A control's middle, from the top left corner of `within`. To drag a control that moves, measure
// it within something that doesn't.
pub fn middle_of(tab: BrowserTab, control: Str, within: Str) -> Point {
  (box, corner) = (tab.bounding_box(control), tab.bounding_box(within))
  Point { x: box.x - corner.x + box.width / 2.0, y: box.y - corner.y + box.height / 2.0 }
}

pub fn number(tab: BrowserTab, selector: Str, name: Str) -> F64 {
  text = tab.attribute(css(selector), name) else panic("there's no such attribute")
  text.to_float() else panic("the attribute isn't a number")
}

pub fn grid_y(tab: BrowserTab, height: Int) -> F64 { number(tab, "[data-height='{height}']", "y1") }

// The place for a temperature, at a height that has a grid line.
pub fn spot(tab: BrowserTab, temperature: F64, height: Int) -> Point {
  y = grid_y(tab, height)
  (zero, ten) = (isotherm_x(tab, 0, y), isotherm_x(tab, 10, y))
  Point { x: zero + (ten - zero) * temperature / 10.0, y }
}

fn isotherm_x(tab: BrowserTab, degrees: Int, y: F64) -> F64 {
  line = "[data-degrees='{degrees}']"
  share = (y - number(tab, line, "y1")) / (number(tab, line, "y2") - number(tab, line, "y1"))
  number(tab, line, "x1") + share * (number(tab, line, "x2") - number(tab, line, "x1"))
}

pub fn points(tab: BrowserTab, selector: Str) -> List<Point> {
  text = tab.attribute(css(selector), "points") else panic("the shape has no points")
  numbers =
    text.replace(",", " ").split(' ').list().map(it => it.to_float() else panic("not a number"))
  List.filled_by(numbers.size / 2, i => Point { x: numbers[2 * i], y: numbers[2 * i + 1] })
}

pub fn passes_through(tab: BrowserTab, selector: Str, temperature: F64, height: Int) -> Bool {
  wanted = spot(tab, temperature, height)
  points(tab, selector).any(point => point.distance_to(wanted) < 1.5)
}

pub fn figure(tab: BrowserTab, name: Str) -> Text { tab.texts(css("#figure-{name} .value"))[0] }

pub fn note(tab: BrowserTab, name: Str) -> Text { tab.texts(css("#figure-{name} .note"))[0] }

pub fn headline(tab: BrowserTab) -> Text { tab.texts(css(".verdict h2"))[0] }

// The headline, and the sentence under it.
pub fn verdict(tab: BrowserTab) -> List<Text> { tab.texts(css(".verdict *")) }

// A level's height, temperature and dew point in the table, as in "400,22.4,18.8". The ground is 0.
pub fn row(tab: BrowserTab, index: Int) -> Text {
  ["height", "temperature", "dew point"].map(name => tab.value("Level {index} {name}")).join(",")
}

pub fn rows(tab: BrowserTab) -> List<Text> {
  List.filled_by(tab.count(css("td .bubble")), index => row(tab, index))
}

// What one of the chart's handles says its value is.
pub fn reading(tab: BrowserTab, label: Str) -> Text {
  tab.attribute(label, "aria-valuetext") else panic("that isn't a handle")
}

pub fn point_at(tab: BrowserTab, temperature: F64, height: Int) {
  place = spot(tab, temperature, height)
  tab.point_at(css("#chart"), place.x, place.y)
}

// Presses at one temperature and moves to another, without letting go.
pub fn hold_and_move(tab: BrowserTab, height: Int, from: F64, to: F64) {
  point_at(tab, from, height)
  tab.pointer_down()
  point_at(tab, to, height)
}

pub fn drag(tab: BrowserTab, height: Int, from: F64, to: F64) {
  hold_and_move(tab, height, from, to)
  tab.pointer_up()
}

pub fn import_readings(tab: BrowserTab, text: Str) {
  tab.click("Import")
  tab.type(css("#readings-text"), text)
  tab.click("Use these")
}

pub fn download(tab: BrowserTab) -> Text {
  earlier = tab.downloads().size
  tab.click("Download")
  expect becomes_true(5s, () => tab.downloads().size > earlier)
  tab.downloads()[earlier].text()
}

pub fn enter(tab: BrowserTab, field: Str, text: Str) {
  tab.type(field, text)
  tab.press("enter")
}

pub fn enter_high(tab: BrowserTab, text: Str) { enter(tab, "Afternoon high in °C", text) }

pub fn mixed_depth(tab: BrowserTab) -> Text { tab.texts(css("#mixed-depth"))[0] }
