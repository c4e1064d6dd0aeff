import test_tabs { BrowserTab, css, open_tab }

with test_tabs

const notice = "Your saved entries couldn't be read."
const offer = "Remove the unreadable copy"

fn enter_own_record(tab: BrowserTab, stay_ends: Str) {
  tab.click("You")
  tab.type("Last day of your permitted stay", stay_ends)
  tab.click("Save record")
}

// Saves a record that mentions her illness, and cuts off its last character.
fn damage_own_record(tab: BrowserTab) {
  enter_own_record(tab, "2031-01-15")
  tab.click("Illness or injury")
  saved = tab.stored(:local, "can-i-drop") else panic("nothing was saved")
  tab.store(:local, "can-i-drop", saved[..saved.size - 1])
  tab.reload()
}

// Whether the browser has the damaged text under any key.
fn has_damaged_text(tab: BrowserTab) -> Bool {
  tab.stored_keys(:local).any(name => (tab.stored(:local, name) else "").contains("2031-01-15"))
}

test "she's told that her saved entries couldn't be read, and can remove them" {
  tab = open_tab("/")
  expect not tab.is_visible(notice)
  damage_own_record(tab)
  expect tab.is_visible(notice) and has_damaged_text(tab)

  tab.click(offer)
  expect not tab.is_visible(notice) and tab.stored_keys(:local).is_empty()
  tab.reload()
  expect not tab.is_visible(notice)
}
