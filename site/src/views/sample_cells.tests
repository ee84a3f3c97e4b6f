import test_tabs { BrowserTab, css, open_blank_tab }
import ../driving { depths, enter, shares }

with test_tabs

const slider = "Boost of Rice"

fn open_on_phone() -> BrowserTab {
  tab = open_blank_tab()
  tab.add_touch_screen()
  tab.resize(390, 800)
  tab.visit("/")
  tab
}

// Rice's boost and share, and Maize's depth.
fn figures(tab: BrowserTab) -> List<Text> {
  [tab.texts(css(".boost small"))[1], shares(tab)[1], depths(tab)[4]]
}

// `along` is from 0 at the slider's left end to 1 at its right.
fn touch(tab: BrowserTab, along: F64) -> F64 {
  x = along * tab.bounding_box(slider).width
  tab.finger_down(slider, x, 8)
  x
}

fn swipe_up(tab: BrowserTab, along: F64) {
  x = touch(tab, along)
  top = tab.bounding_box(slider).y
  tab.finger_move(slider, x, -200)
  tab.finger_up()
  expect tab.bounding_box(slider).y < top - 100.0
}

test "a swipe up from a slider scrolls the page, and changes nothing" {
  tab = open_on_phone()
  swipe_up(tab, each(0.86, 0.14))
  expect figures(tab) == ["100%", "14.9%", "6.38×"] and tab.value(slider) == "10"
  expect tab.is_disabled("Undo")
  tab.reload()
  expect figures(tab) == ["100%", "14.9%", "6.38×"]
}

test "a change that was undone can be redone after a swipe" {
  tab = open_on_phone()
  enter(tab, "Concentration of Rice", "30")
  tab.click("Undo")
  swipe_up(tab, 0.86)
  tab.click("Redo")
  expect tab.value("Concentration of Rice") == "30" and figures(tab)[0] == "100%"
}

test "a sideways drag by a finger shows as it goes, and is one step to undo" {
  tab = open_on_phone()
  _ = touch(tab, 0.5)
  tab.finger_move(slider, 0.86 * tab.bounding_box(slider).width, 8)
  expect figures(tab) == ["250%", "30.4%", "5.30×"]
  tab.finger_up()
  expect figures(tab) == ["250%", "30.4%", "5.30×"]
  tab.click("Undo")
  expect figures(tab) == ["100%", "14.9%", "6.38×"] and tab.is_disabled("Undo")
}
