import test_tabs { css, open_tab }
import ./driving { download_steps, import_lines, lines, notices }

with test_tabs

// These were worked out apart from the page, by a script that rounds each volume to 0.1 µL.
test "a first visit shows the example's shares and depths" {
  tab = open_tab("/")
  expect tab.texts(css(".share"))
    == ["5.0%", "14.9%", "17.0%", "9.2%", "14.4%", "20.1%", "6.0%", "4.0%", "9.5%"]
  expect tab.texts(css(".depth")) == [
    "37.47×", "38.87×", "19.21×", "39.14×", "6.38×", "1.28×", "12.71×", "26.10×", "12.92×",
    "Same tag as Maize",
  ]
}

test "the pool in README.md comes out as it's shown there" {
  tab = open_tab("/")
  tab.click("New pool")
  import_lines(tab, [
    "Rice,UDI-1,20,30,400,30", "Maize,UDI-2,10,40,2300,10", "Duckweed,UDI-3,150,20,150,20",
  ])
  tab.click("Bench sheet")
  expect notices(tab) == [] and tab.count(css(".alert")) == 0
  expect lines(tab) == [
    "68.70 µL buffer into pool",
    "6.30 µL Rice into pool",
    "24.20 µL Maize into pool",
    "8.00 µL buffer into Duckweed 1:5 new tube",
    "2.00 µL Duckweed into Duckweed 1:5 mix",
    "1.10 µL Duckweed 1:5 into pool",
  ]
  expect tab.texts(css(".outcome b")) == ["80.12×", "26.76×", "55.96×"]
  expect tab.texts(css(".result b")) == ["100.30 µL at 4.00 nM"]
  expect download_steps(tab).size == 7 and tab.downloads()[0].name == "Untitled pool steps.csv"
}

test "every screen fits a phone, a tablet and a laptop" {
  set_time_limit(120s)

  tab = open_tab("/")
  for width in [360, 820, 1200] {
    tab.resize(width, 800)
    for screen in ["Bench sheet", "Compare", "Design"] {
      tab.click(screen)
      expect not tab.overflows_horizontally(css("html"))
    }

    // The table would scroll sideways by itself, so look at where its last button ends.
    (button, panel) = (tab.bounding_box("Remove Rice"), tab.bounding_box(css(".samples")))
    expect button.x + button.width < panel.x + panel.width - 10.0
  }
}

// The drawings are left out, since the tables and the bench sheet have their figures.
test "every hint is on a control that the keyboard can reach" {
  tab = open_tab("/")
  tab.click(each("Design", "Bench sheet", "Compare"))
  expect tab.count(css("[data-tip]")) > 0
  expect tab.texts(css("[data-tip]:not(button, input, select, .segment, .gauge, rect)")) == []
}

test "with no samples and no saved pools, each screen says what to do" {
  tab = open_tab("/")
  tab.click("New pool")
  expect tab.has_text(css(".overview"), "The pool is empty.")
  tab.click("Bench sheet")
  expect tab.has_text(css(".sheet"), "There's nothing to pipette yet.") and tab.is_disabled("Print")
  tab.click("Compare")
  tab.click("Delete Wheat waits")
  tab.click("Delete Rare plants first")
  expect tab.has_text(css("main"), "Save a pool under Design") and tab.count(css("article")) == 0
}

test "clicking and typing at random never breaks a screen" {
  set_time_limit(120s)

  tab = open_tab("/")
  tab.click(each("Design", "Bench sheet", "Compare"))
  tab.run_random_steps(60)
}
