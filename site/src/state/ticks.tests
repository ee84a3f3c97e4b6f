import random
import test_tabs { BrowserTab, css, open_tab }
import ../driving { clear_ticks_on, enter, import_four, save_as, tick_warnings, warning_of }

with test_tabs

const volumes: List<Text> = ["60", "80", "100"]

type Deed = resize | boost | move_well | open | undo | redo | reload | toggle | clear | look

// `ticked` has each sheet's ticks, by its volume and Oat's boost. `warned` is the warning's count.
data Model { ticked: Map<Text, Set<Int>> = Map(), warned: Int = 0 }

fn Model.count_on(self, sheet: Str) -> Int { @ticked.get(sheet)?.size else 0 }

// It's found without a look at the bench sheet.
fn sheet_in(tab: BrowserTab) -> Text {
  tab.click("Design")
  "{tab.value("Volume, µL")} {tab.value("Boost of Oat")}"
}

fn act(tab: BrowserTab, deed: Deed, choice: Int, edit model: Model) {
  left = sheet_in(tab)
  if deed is :toggle | :clear | :look {
    tab.click("Bench sheet")
    expect tick_warnings(tab) == warning_of(model.warned)
    expect tab.count(css(".done")) == model.count_on(left)
  }

  match deed {
    :resize => enter(tab, "Volume, µL", volumes[choice])
    :boost => tab.type("Boost of Oat", if left.ends_with(" 10") { "17" } else { "10" })
    :move_well => enter(tab, "Well of Rye", "A0{choice}")
    :open => {
      // The pool that's already open has no button, and a saved design isn't asked about.
      for label in ["Compare", "Open {volumes[choice]}", "Replace"] {
        if tab.is_visible(label) { tab.click(label) }
      }
    }
    :undo => if tab.is_enabled("Undo") { tab.click("Undo") }
    :redo => if tab.is_enabled("Redo") { tab.click("Redo") }
    :reload => tab.reload()
    :toggle => {
      tab.click(css(".part:nth-child({choice + 1}) input"))
      edit own = model.ticked.get_or_insert(left, Set())
      if own.has(choice) { _ = own.swap_remove(choice) } else { own.add(choice) }
      model.warned = 0
    }
    :clear => if model.count_on(left) + model.warned > 0 {
      clear_ticks_on(tab)
      model.ticked[left] = Set()
      model.warned = 0
    }
    :look => {}
  }

  if model.count_on(sheet_in(tab)) > 0 {
    model.warned = 0
  } else if model.count_on(left) > 0 {
    model.warned = model.count_on(left)
  }
}

test "however two tabs move among sheets, the warning is of the last ticked one that was left" {
  set_time_limit(120s)

  var rng = random.new(each(0..4))
  var model = Model {}
  tabs = [open_tab("/"), open_tab("/")]
  import_four(tabs[0], [10, 10, 10, 10])
  for volume in volumes {
    enter(tabs[0], "Volume, µL", volume)
    save_as(tabs[0], volume)
  }

  deeds = Deed.all[..] + [Deed.toggle, :undo, :look, :look]
  for at in 0..60 {
    act(tabs[at / 15 % 2], deeds[rng.below(deeds.size)], rng.below(3), edit model)
  }
}
