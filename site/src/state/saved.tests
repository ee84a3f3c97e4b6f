import test_tabs { BrowserTab, css, open_tab }
import ../driving

with test_tabs

fn listed_pools(tab: BrowserTab) -> List<Text> {
  tab.click("Compare")
  tab.texts(css(".lane h3")).filter(it => it != "Current design")
}

fn notices(tab: BrowserTab) -> List<Text> { tab.texts(css(".unreadable p")) }

fn stored_text(tab: BrowserTab) -> Text { tab.stored(:local, "pools") else panic("one was saved") }

fn download(tab: BrowserTab) -> Text {
  tab.click("Download the stored text")
  (tab.downloads().last() else panic("it was downloaded")).body.utf8_lossy()
}

test "one pool that can't be read hides no other, and is kept until it's discarded" {
  tab = open_tab("/")
  for name in ["May", "June"] { driving.save_as(tab, name) }
  (before, june) = stored_text(tab).cut_text(`"June"`)
  damaged = (june else panic("it was saved")).replace("CGCTCATT", "ATTACTCG")
  tab.store(:local, "pools", "{before}\"June\"{damaged}")
  tab.reload()
  expect listed_pools(tab) == ["Rare plants first", "Wheat waits", "May"]
  expect notices(tab) == ["1 saved pool can't be read."] and tab.count(css(".alert")) == 1

  tab.click("Design")
  driving.save_as(tab, "July")
  tab.reload()
  all_four: List<Text> = ["Rare plants first", "Wheat waits", "May", "July"]
  expect listed_pools(tab) == all_four and notices(tab) == ["1 saved pool can't be read."]
  expect download(tab) == "\{\"name\":\"June\"{damaged.strip_suffix("]}") else ""}"

  tab.click("Discard…")
  tab.click("Cancel")
  expect notices(tab).size == 1
  tab.click("Discard…")
  tab.click("Discard")
  expect listed_pools(tab) == all_four and notices(tab) == []
  tab.reload()
  expect listed_pools(tab) == all_four and notices(tab) == []
  tab.click("Open May")
  expect tab.value("Pool name") == "May"
}

test "a store that can't be read at all counts as one pool, and outlasts a save" {
  text = each(`{"plans":[{"name":"Ma`, `{"plan":[{"name":"May"}]}`, `{"plans":7}`, "[]", "“µ”\n\"")
  tab = open_tab("/")
  tab.store(:local, "pools", text)
  tab.reload()
  expect listed_pools(tab) == [] and notices(tab) == ["1 saved pool can't be read."]
  tab.click("Design")
  driving.save_as(tab, "July")
  tab.reload()
  expect listed_pools(tab) == ["July"] and notices(tab) == ["1 saved pool can't be read."]
  expect download(tab) == text
}
