import test_tabs { BrowserTab, css, open_tab }
import ../helpers {
  Listener, finish_anyway, open_toy, press_pair, save_key, stored_progress, stored_text,
}
import ../rules/scale { Arrangement }
import ../sound/speaker { Speaker }

with test_tabs, Speaker = Listener {}

test "when the storage is full, the page says so and plays on, and a reload goes back to the save" {
  tab = open_toy(shows_steps: false)
  dealt = stored_text(tab)
  tab.set_storage_full(true)
  press_pair(tab, "Sun", "Moon")
  expect Speaker.heard == [[55, 59, 55, 59]] and tab.texts(css(".entry .pair")) == ["Sun and Moon"]
  expect tab.is_visible("Your changes couldn't be saved on this device.")
  tab.reload()
  expect tab.is_visible("0 pairs heard") and stored_text(tab) == dealt
}

test "a round can be played to its end when nothing can be saved" {
  tab = open_toy()
  tab.set_storage_full(true)
  press_pair(tab, "Moon", "Leaf")
  finish_anyway(tab)
  expect tab.is_visible("Listen…") and tab.texts(css(".entry")) == ["Moon and Leaf 6 steps"]
}

// Plays the round in hand to its end, and returns the wiring that's then shown.
fn reveal_wiring(tab: BrowserTab) -> Arrangement {
  finish_anyway(tab)
  stored_progress(tab).round.game.revealed_wiring() else panic("the round is over")
}

test "clearing the site's data doesn't deal again the wiring that was just shown" {
  tab = open_tab("/")
  shown = reveal_wiring(tab)
  tab.store(:local, save_key, none)
  expect reveal_wiring(tab) != shown
}

// A new deal can match an earlier one by chance, so this asks only that they vary.
test "however often the save is cleared, the next round is a new deal" {
  is_heard = each(true, false)
  tab = open_tab("/")
  var wirings = Set<Arrangement>()
  for _ in 0..5 {
    wirings.add(reveal_wiring(tab))
    tab.store(:local, save_key, none, is_heard: is_heard)
    if not is_heard { tab.click("Show step counts") }
  }

  expect wirings.size > 2
}
