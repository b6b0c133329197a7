// Each way of adjusting the readings by hand, for the tests that try them all.
import test_tabs { BrowserTab }
import ./screen { drag, enter, point_at }

pub type Way = drag | stroke | arrow_key | slider | entry | add | remove

// `aloft` is the temperature of the day's level at 3,000 m.
pub fn adjust_by(tab: BrowserTab, way: Way, aloft: F64) {
  match way {
    :drag => drag(tab, 3000, aloft, 14.0)
    :stroke => {
      tab.click("Draw dew point")
      point_at(tab, -9.0, 2000)
      tab.pointer_down()
      point_at(tab, -9.0, 4000)
      tab.pointer_up()
      tab.click("Move dots")
    }
    :arrow_key => tab.press_in("Height of level 1", "up")
    :slider => tab.type("Surface temperature", "12")
    :entry => enter(tab, "Level 1 temperature", "3.3")
    :add => tab.click("Add a level above 0 m")
    :remove => tab.click("Remove the level at 3,000 m")
  }
}
