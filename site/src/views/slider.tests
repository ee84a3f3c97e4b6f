import random
import test_tabs { BrowserTab, css, open_blank_tab, open_tab }
import ../driving { depths, enter, shares }

with test_tabs

const rice = "Boost of Rice"

test "a whole drag of a slider is one step to undo" {
  tab = open_tab("/")
  tab.point_at("Boost of Rice", 55, 8)
  tab.pointer_down()
  for x in [65.0, 80.0, 100.0] { tab.point_at("Boost of Rice", x, 8) }
  tab.pointer_up()
  expect depths(tab)[1] != "38.87×"
  tab.click("Undo")
  expect depths(tab)[1] == "38.87×" and tab.is_disabled("Undo")
}

fn open_on_phone() -> BrowserTab {
  tab = open_blank_tab()
  tab.add_touch_screen()
  tab.resize(390, 800)
  tab.visit("/")
  tab
}

// Rice's boost and share, and Maize's depth.
fn rice_and_maize(tab: BrowserTab) -> List<Text> {
  [tab.texts(css(".boost small"))[1], shares(tab)[1], depths(tab)[4]]
}

// `along` is from 0 at the slider's left end to 1 at its right.
fn touch(tab: BrowserTab, along: F64) -> F64 {
  x = along * tab.bounding_box(rice).width
  tab.finger_down(rice, x, 8)
  x
}

fn swipe_up(tab: BrowserTab, along: F64) {
  x = touch(tab, along)
  top = tab.bounding_box(rice).y
  tab.finger_move(rice, x, -200)
  tab.finger_up()
  expect tab.bounding_box(rice).y < top - 100.0
}

test "a swipe up from a slider scrolls the page, and changes nothing" {
  tab = open_on_phone()
  swipe_up(tab, each(0.86, 0.14))
  expect rice_and_maize(tab) == ["100%", "14.9%", "6.38×"] and tab.value(rice) == "10"
  expect tab.is_disabled("Undo")
  tab.reload()
  expect rice_and_maize(tab) == ["100%", "14.9%", "6.38×"]
}

test "a change that was undone can be redone after a swipe" {
  tab = open_on_phone()
  enter(tab, "Concentration of Rice", "30")
  tab.click("Undo")
  swipe_up(tab, 0.86)
  tab.click("Redo")
  expect tab.value("Concentration of Rice") == "30" and rice_and_maize(tab)[0] == "100%"
}

test "a tap sets a boost, and is one step to undo" {
  tab = open_on_phone()
  _ = touch(tab, 0.86)
  tab.finger_up()
  expect rice_and_maize(tab) == ["250%", "30.4%", "5.30×"]
  tab.click("Undo")
  expect rice_and_maize(tab) == ["100%", "14.9%", "6.38×"] and tab.is_disabled("Undo")
}

test "a sideways drag by a finger shows as it goes, and is one step to undo" {
  tab = open_on_phone()
  _ = touch(tab, 0.5)
  tab.finger_move(rice, 0.86 * tab.bounding_box(rice).width, 8)
  expect rice_and_maize(tab) == ["250%", "30.4%", "5.30×"]
  tab.finger_up()
  expect rice_and_maize(tab) == ["250%", "30.4%", "5.30×"]
  tab.click("Undo")
  expect rice_and_maize(tab) == ["100%", "14.9%", "6.38×"] and tab.is_disabled("Undo")
}

// A finger lands anywhere along a control, wobbles, and then goes up or down, at up to 45°.
fn swipe_at_random(tab: BrowserTab, control: Str, edit rng: random.Rng) {
  x = (0.05 + 0.9 * rng.float()) * tab.bounding_box(control).width
  tab.finger_down(control, x, 8)
  top = tab.bounding_box(control).y
  wobbled = x + F64(rng.below(13) - 6)
  tab.finger_move(control, wobbled, 8)
  drop = if top < 200.0 { 120.0 } else { -120.0 }
  tab.finger_move(control, wobbled + (1.4 * rng.float() - 0.7) * drop, 8.0 + drop)

  // The other hand's thumb may land while the page is moving.
  if rng.below(3) == 0 {
    tab.finger_down(control, 5, 8, finger: 2)
    tab.finger_up(finger: 2)
  }

  if rng.below(4) == 0 { tab.cancel_touch() } else { tab.finger_up() }
  expect tab.bounding_box(control).y != top
}

const controls: List<Text> = [
  "Boost of Rice", "Boost of Maize", "Boost of Cassava", "Pool Rice", "Volume of Rice",
  "Remove Rice",
]

// There's a change to undo and one to redo. A change that was made and taken back would still show,
// as the end of the other tab's Undo.
test "no touch that scrolls changes the design, Undo or Redo, even for a moment" {
  set_time_limit(120s)

  seed = each(0..2)
  var rng = random.new(seed)
  (tab, other) = (open_on_phone(), open_on_phone())
  swiped = [tab, other][seed]
  for volume in ["60", "80"] { enter(tab, "Volume, µL", volume) }
  tab.click("Undo")
  before = (tab.stored(:local, "plan"), swiped.screen())
  for _ in 0..10 {
    swipe_at_random(swiped, controls[rng.below(controls.size)], edit rng)
    expect (tab.stored(:local, "plan"), swiped.screen()) == before
  }

  tab.click("Redo")
  expect tab.value("Volume, µL") == "80"
  for _ in 0..2 { tab.click("Undo") }
  expect tab.value("Volume, µL") == "100" and tab.is_disabled("Undo")
}

test "nor does one change the yield, which a sideways drag does" {
  set_time_limit(120s)

  var rng = random.new(0)
  tab = open_on_phone()
  tab.click("Compare")
  tab.finger_down("Yield", 200, 8)
  tab.finger_move("Yield", 0, 8)
  tab.finger_up()
  for _ in 0..4 {
    swipe_at_random(tab, "Yield", edit rng)
    expect tab.value("Yield") == "0"
    expect tab.is_visible("What if the run yields 0% of what's expected?")
  }
}
