import test_tabs { css, open_tab }
import ../driving { depths, save_as }

with test_tabs

test "saving needs a name, names the design, and warns before it replaces a pool" {
  tab = open_tab("/")
  save_as(tab, " June ")
  expect tab.is_visible("Saved “June”.") and tab.value("Pool name") == "June"
  tab.click("Save pool")
  expect tab.is_visible("Replace it")
  tab.type("Save as", " ")
  expect tab.is_disabled("Save")
}

test "a save that the browser refuses isn't said to have worked" {
  tab = open_tab("/")
  tab.set_storage_full(true)
  save_as(tab, "June")
  expect not tab.is_visible("Saved “June”.")
}

test "a new pool asks before it drops unsaved work, keeps the settings, and can be undone" {
  tab = open_tab("/")
  tab.type("Machine", "MiSeq v3, 2×300")
  tab.click("New pool")
  tab.click("Cancel")
  expect depths(tab).size == 10
  tab.click("New pool")
  tab.click("Replace")
  expect tab.is_visible("There are no samples yet.") and tab.value("Reads, millions") == "25"
  expect tab.is_disabled("Save pool") and tab.count(css("figure")) == 0
  tab.click("Undo")
  expect depths(tab).size == 10
}

test "a design that the browser refused to save isn't dropped without asking" {
  tab = open_tab("/")
  tab.click("Remove Rice")
  tab.set_storage_full(true)
  save_as(tab, "June")
  tab.set_storage_full(false)
  tab.click("New pool")
  expect tab.is_visible("Replace the current design?")
}
