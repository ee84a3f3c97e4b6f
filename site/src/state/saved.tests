import random
import test_tabs { BrowserTab, css, open_tab, wait }
import ../driving { download_by, pool_titles }

with test_tabs

// Goes to Compare, and gives the pools there that are saved.
fn listed_pools(tab: BrowserTab) -> List<Text> {
  tab.click("Compare")
  pool_titles(tab).filter(it => it != "Current design")
}

fn unreadable_alerts(tab: BrowserTab) -> List<Text> { tab.texts(css(".unreadable p")) }

fn stored_text(tab: BrowserTab) -> Text { tab.stored(:local, "pools") else panic("one was saved") }

fn download(tab: BrowserTab) -> Text { download_by(tab, "Download the stored text") }

test "one pool that can't be read hides no other, and is kept until it's discarded" {
  tab = open_tab("/")
  for name in ["May", "June"] { driving.save_as(tab, name) }
  (before, june) = stored_text(tab).cut_text(`"June"`)
  damaged = (june else panic("it was saved")).replace("CGCTCATT", "ATTACTCG")
  tab.store(:local, "pools", "{before}\"June\"{damaged}")
  tab.reload()
  expect listed_pools(tab) == ["Rare plants first", "Wheat waits", "May"]
  expect unreadable_alerts(tab) == ["1 saved pool can't be read."] and tab.count(css(".alert")) == 1

  tab.click("Design")
  driving.save_as(tab, "July")
  tab.reload()
  all_four: List<Text> = ["Rare plants first", "Wheat waits", "May", "July"]
  expect listed_pools(tab) == all_four and unreadable_alerts(tab) == ["1 saved pool can't be read."]
  expect download(tab) == "\{\"name\":\"June\"{damaged.strip_suffix("]}") else ""}"

  tab.click("Discard…")
  tab.click("Cancel")
  expect unreadable_alerts(tab).size == 1
  tab.click("Discard…")
  tab.click("Discard")
  expect listed_pools(tab) == all_four and unreadable_alerts(tab) == []
  tab.reload()
  expect listed_pools(tab) == all_four and unreadable_alerts(tab) == []
  tab.click("Open May")
  expect tab.value("Pool name") == "May"
}

test "a store that can't be read at all counts as one pool, and outlasts a save" {
  text = each(`{"plans":[{"name":"Ma`, `{"plan":[{"name":"May"}]}`, `{"plans":7}`, "[]", "“µ”\n\"")
  tab = open_tab("/")
  tab.store(:local, "pools", text)
  tab.reload()
  expect listed_pools(tab) == [] and unreadable_alerts(tab) == ["1 saved pool can't be read."]
  tab.click("Design")
  driving.save_as(tab, "July")
  tab.reload()
  expect listed_pools(tab) == ["July"] and unreadable_alerts(tab) == ["1 saved pool can't be read."]
  expect download(tab) == text
}

// Each is a piece of a pool's text, and what spoils it. The last two are for the parser.
const damages: List<(Text, Text)> = [
  ("CGCTCATT", "ATTACTCG"),
  (`"stet_version":`, `"stet_version":9`),
  (`"usable":85`, `"usable":850`),
  (`"id":2`, `"id":1`),
  (`"Rice"`, "null"),
  (`"usable":85`, `"usable":85,"usable":85`),
  (`"Rice"`, "[".repeat(200) + "]".repeat(200)),
]

type Mishap = save | delete | delete_and_bring_back | damage | discard | reload

// The names that should be listed, and the texts that should be kept, in any order.
data Model { names: List<Text>, damaged: List<Text> = [] }

fn damage(tab: BrowserTab, name: Str, how: (Text, Text)) -> Text {
  text = stored_text(tab)
  start = text.find_bytes("\{\"name\":\"{name}\"") else panic("it was saved")
  length = text[start..].find_bytes("}}") else panic("a pool ends with its pipette")
  whole = text[start..start + length + 2]
  spoiled = whole.replace(how.0, how.1)
  tab.store(:local, "pools", "{text[..start]}{spoiled}{text[start + whole.size..]}")
  spoiled
}

fn take_step(tab: BrowserTab, step: Mishap, edit rng: random.Rng, edit model: Model) {
  name = ["May", "June", "July"][rng.below(3)]
  match step {
    :save => {
      tab.click("Design")
      driving.save_as(tab, name)
      if not model.names.has(name) { model.names.push(name) }
    }
    :delete | :delete_and_bring_back => if model.names.has(name) {
      tab.click("Delete {name}")
      if step == :delete {
        model.names.retain(it => it != name)
      } else {
        tab.click("Bring it back")
      }

      wait(1m)
    }
    :damage => if model.names.has(name) {
      model.damaged.push(damage(tab, name, damages[rng.below(damages.size)]))
      model.names.retain(it => it != name)
    }
    :discard => if not model.damaged.is_empty() {
      tab.click("Discard…")
      tab.click("Discard")
      model.damaged.clear()
    }
    :reload => tab.reload()
  }
}

test "whatever two tabs do, every readable pool is listed and every other one is kept" {
  set_time_limit(120s)

  var rng = random.new(each(0..4))
  var model = Model { names: ["Rare plants first", "Wheat waits"] }
  tabs = [open_tab("/"), open_tab("/")]
  for tab in tabs { tab.click("Compare") }
  steps = Mishap.all[..] + [Mishap.save, :save, :damage, :damage]
  for _ in 0..30 {
    take_step(tabs[rng.below(2)], steps[rng.below(steps.size)], edit rng, edit model)
    for tab in tabs {
      expect listed_pools(tab) == model.names
      if model.damaged.is_empty() {
        expect unreadable_alerts(tab) == []
      } else {
        expect unreadable_alerts(tab)
          == ["{model.damaged.size.with_noun("saved pool")} can't be read."]
        expect download(tab).lines().sorted().join("\n") == model.damaged.sorted().join("\n")
      }
    }
  }
}

test "each kind of damage costs only the pool that it's in" {
  tab = open_tab("/")
  driving.save_as(tab, "May")
  spoiled = damage(tab, "Wheat waits", each(damages))
  expect listed_pools(tab) == ["Rare plants first", "May"] and download(tab) == spoiled
}

test "discarding spares a pool that became unreadable while it was asking" {
  tab = open_tab("/")
  driving.save_as(tab, "May")
  _ = damage(tab, "May", damages[0])
  tab.click("Compare")
  tab.click("Discard…")
  later = damage(tab, "Wheat waits", damages[0])
  tab.click("Discard")
  expect download(tab) == later
}

test "a pool that can be read again is listed, even if another has taken its name" {
  tab = open_tab("/")
  driving.save_as(tab, "May")
  _ = damage(tab, "May", (`"usable":85`, `"usable":850`))
  driving.save_as(tab, "May")
  tab.store(:local, "pools", stored_text(tab).replace(`"usable":850`, `"usable":50`))
  expect listed_pools(tab) == ["Rare plants first", "Wheat waits", "May", "May (restored)"]
  expect unreadable_alerts(tab) == []
}
