import random
import test_tabs { BrowserTab, css, open_tab, wait }
import ../driving { depths, enter, pool_titles, save_as }
import ../rules/shelf { read_shelf }
import ./format { tidy }

with test_tabs

test "saving needs a name, names the design, and warns before it replaces a pool" {
  tab = open_tab("/")
  save_as(tab, " June ")
  expect tab.is_visible("Saved “June”.") and tab.value("Pool name") == "June"
  tab.click("Save pool")
  expect tab.is_visible("Replace it")
  tab.type("Save as", " ")
  expect tab.is_disabled("Save")
}

test "a save that the browser refuses isn't said to have worked" {
  tab = open_tab("/")
  tab.set_storage_full(true)
  save_as(tab, "June")
  expect not tab.is_visible("Saved “June”.")
}

// Stet has a notice of its own, beside the toasts.
fn dismiss_all(tab: BrowserTab) {
  while tab.count(css(".toast")) > 0 { tab.click(css(".toast:first-of-type [aria-label=Dismiss]")) }
  if tab.is_visible("Dismiss") { tab.click("Dismiss") }
}

test "each refused save says so, with its pool's name, until that's dismissed" {
  tab = open_tab("/")
  tab.set_storage_full(true)
  save_as(tab, "One")
  expect tab.is_visible("“One” couldn't be saved on this device.")
  dismiss_all(tab)
  enter(tab, "Concentration of Rice", "50")
  save_as(tab, "Next")
  wait(1m)
  expect tab.texts(css(".toast")) == ["“Next” couldn't be saved on this device. ×"]
  tab.click("Compare")
  expect pool_titles(tab)[3..] == ["One", "Next"]

  tab.set_storage_full(false)
  tab.click("Design")
  save_as(tab, "Next")
  expect tab.is_visible("Saved “Next”.")
  tab.reload()
  tab.click("Compare")
  expect pool_titles(tab).has("Next")
}

test "Stet's own notice doesn't cover that message, and neither is printed" {
  tab = open_tab("/")
  tab.set_storage_full(true)
  save_as(tab, "One")
  for width in [320, 390, 820, 1280] {
    tab.resize(width, 800)
    expect not tab.bounding_box(css(".toast")).overlaps(tab.bounding_box(css("#notices")))
  }

  tab.set_printing(true)
  expect not tab.is_visible(css(".toast, #notices"))
}

test "a new pool asks before it drops unsaved work, keeps the settings, and can be undone" {
  tab = open_tab("/")
  tab.type("Machine", "MiSeq v3, 2×300")
  tab.click("New pool")
  tab.click("Cancel")
  expect depths(tab).size == 10
  tab.click("New pool")
  tab.click("Replace")
  expect tab.is_visible("There are no samples yet.") and tab.value("Reads, millions") == "25"
  expect tab.is_disabled("Save pool") and tab.count(css("figure")) == 0
  tab.click("Undo")
  expect depths(tab).size == 10
}

test "a design that the browser refused to save isn't dropped without asking" {
  tab = open_tab("/")
  tab.click("Remove Rice")
  tab.set_storage_full(true)
  save_as(tab, "June")
  tab.set_storage_full(false)
  tab.click("New pool")
  expect tab.is_visible("Replace the current design?")
}

type Shelving = save | delete | delete_and_bring_back

// Each step is taken with the storage full or not.
fn shelve(tab: BrowserTab, step: Shelving, is_full: Bool) {
  tab.set_storage_full(is_full)
  if step == :save {
    save_as(tab, "June")
  } else {
    tab.click("Compare")
    if tab.is_visible("Delete June") {
      tab.click("Delete June")
      if step == :delete_and_bring_back { tab.click("Bring it back") }
      wait(1m)
    }

    tab.click("Design")
  }

  tab.set_storage_full(false)
}

test "a new pool asks first whenever the design wouldn't be there after a reload" {
  tab = open_tab("/")
  tab.click("Remove Rice")
  shelve(tab, :save, each(false, true))
  is_full = each(false, true)
  shelve(tab, each(:save, :delete, :delete_and_bring_back), is_full)
  tab.click("New pool")
  did_ask = tab.is_visible("Replace the current design?")
  tab.reload()
  tab.click("Compare")
  is_kept = pool_titles(tab).has("June") and not tab.is_visible("Not saved")
  expect did_ask or is_kept
  if not is_full { expect did_ask != is_kept }
}

type Keeping = save_new | save_again | save_changed | bring_back

// Gives the name of the pool that's to be kept.
fn keep(tab: BrowserTab, step: Keeping, at: Int) -> Text {
  name = if step == :save_new { "Pool {at}" } else { "May" }
  if step == :bring_back {
    tab.click("Bring it back")
  } else {
    if step == :save_changed { enter(tab, "Concentration of Rice", "{50 + at}") }
    save_as(tab, name)
  }

  name
}

// The other tab has only what was really stored.
test "whatever came before, a pool is either stored or said not to be" {
  set_time_limit(120s)

  var rng = random.new(each(0..3))
  (tab, other) = (open_tab("/"), open_tab("/"))
  save_as(tab, "May")
  other.click("Compare")
  var is_refused = false
  for at in 0..12 {
    (step, is_full) = (Keeping.all[rng.below(4)], rng.below(3) > 0)
    dismiss_all(tab)
    if step == :bring_back {
      for label in ["Compare", "Delete May", "Design"] { tab.click(label) }
    }

    tab.set_storage_full(is_full)
    name = keep(tab, step, at)
    tab.set_storage_full(false)

    // Saving just what's stored already takes no room.
    is_refused = is_full and (is_refused or step != :save_again)
    expect tab.is_visible("Saved “{name}”.") == (not is_refused and step != :bring_back)
    wait(1m)
    if is_refused {
      expect tab.texts(css(".toast")) == ["“{name}” couldn't be saved on this device. ×"]
    } else {
      expect tab.count(css(".toast")) == 0 and other.is_visible("Delete {name}")
      stored = read_shelf(tab.stored(:local, "pools") else "") else panic("it's never none")
      pool = stored.plans.first_where(it => it.name == name) else panic("it's listed")
      expect tidy(pool.roster.samples[1].concentration) == tab.value("Concentration of Rice")
    }

    tab.click("Compare")
    expect tab.is_visible("Delete {name}")
    tab.click("Design")
  }
}
