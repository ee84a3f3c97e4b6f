import test_tabs { css, open_tab }

with test_tabs

// These were worked out apart from the page, by a script that rounds each volume to 0.1 µL.
test "a first visit shows the example's shares and depths" {
  tab = open_tab("/")
  expect tab.texts(css(".share"))
    == ["5.0%", "14.9%", "17.0%", "9.2%", "14.4%", "20.1%", "6.0%", "4.0%", "9.5%"]
  expect tab.texts(css(".depth")) == [
    "37.47×", "38.87×", "19.21×", "39.14×", "6.38×", "1.28×", "12.71×", "26.10×", "12.92×",
    "Same tag as Maize",
  ]
}

test "every screen fits a phone, a tablet and a laptop" {
  set_time_limit(120s)

  tab = open_tab("/")
  for width in [360, 820, 1200] {
    tab.resize(width, 800)
    for screen in ["Bench sheet", "Compare", "Design"] {
      tab.click(screen)
      expect not tab.overflows_horizontally(css("html"))
    }

    // The table would scroll sideways by itself, so look at where its last button ends.
    (button, panel) = (tab.bounding_box("Remove Rice"), tab.bounding_box(css(".samples")))
    expect button.x + button.width < panel.x + panel.width - 10.0
  }
}

// The drawings are left out, since the tables and the bench sheet have their figures.
test "every hint is on a control that the keyboard can reach" {
  tab = open_tab("/")
  tab.click(each("Design", "Bench sheet", "Compare"))
  expect tab.count(css("[data-tip]")) > 0
  expect tab.texts(css("[data-tip]:not(button, input, select, .segment, .gauge, rect)")) == []
}

test "with no samples and no saved pools, each screen says what to do" {
  tab = open_tab("/")
  tab.click("New pool")
  expect tab.has_text(css(".overview"), "The pool is empty.")
  tab.click("Bench sheet")
  expect tab.has_text(css(".sheet"), "There's nothing to pipette yet.") and tab.is_disabled("Print")
  tab.click("Compare")
  tab.click("Delete Wheat waits")
  tab.click("Delete Rare plants first")
  expect tab.has_text(css("main"), "Save a pool under Design") and tab.count(css("article")) == 0
}

test "clicking and typing at random never breaks a screen" {
  set_time_limit(120s)

  tab = open_tab("/")
  tab.click(each("Design", "Bench sheet", "Compare"))
  tab.run_random_steps(60)
}
