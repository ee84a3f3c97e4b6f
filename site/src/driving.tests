// Steps that the page tests share.
import test_tabs { BrowserTab, css }

// Types into a field, and leaves it as a person would.
pub fn enter(tab: BrowserTab, label: Str, text: Str) {
  tab.type(label, text)
  tab.press("enter")
}

pub fn depths(tab: BrowserTab) -> List<Text> { tab.texts(css(".samples .depth")) }

pub fn shares(tab: BrowserTab) -> List<Text> { tab.texts(css(".samples .share")) }

pub fn save_as(tab: BrowserTab, name: Str) {
  tab.click("Save pool")
  enter(tab, "Save as", name)
}
