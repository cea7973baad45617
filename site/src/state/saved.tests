import test_tabs { BrowserTab, css, open_tab, role }
import ../helpers {
  Listener, finish_anyway, open_toy, press_pair, save_key, stored_progress, stored_text,
}
import ../rules/evidence { Pair }
import ../rules/game { wired }
import ../rules/scale { Arrangement }
import ../sound/speaker { Speaker }

with test_tabs, Speaker = Listener {}

test "a tab that missed another's new round doesn't cost it a pair or a medal" {
  (first_steps, last_step): (List<Text>, Text) = each(
    (["Peek", "Peek anyway"], "Hide"),
    (["Peek"], "Peek anyway"),
    (["Flip"], "Hint"),
    (["Sun"], "Moon"),
  )
  tab = open_toy()
  for label in first_steps { tab.click(label) }
  newer = json.encode(Progress(wired(:school, [7, 0, 10, 3, 5])))
  tab.store(:local, save_key, newer, is_heard: false)

  tab.click(last_step)
  expect stored_text(tab) == newer
  expect tab.count(css(".piano-key")) == 5 and tab.count(css(".hinted, .strip .disc")) == 0
}

type Phase = listening | turning | finished

fn toy_save(phase: Phase, wiring: Arrangement) -> Text {
  var played = wired(:toy, wiring)
  played.press(Pair.of_keys(1, 2))
  if phase != :listening { played.take_final_note() }
  if phase == :finished { played.finish() }
  json.encode(Progress(played))
}

// The two rounds have the same controls, so the focus stays put as the tab goes from one to the
// other.
fn expect_no_change_from_behind(tab: BrowserTab, phase: Phase, keys: [Text]) {
  tab.store(:local, save_key, toy_save(phase, [4, 0, 6, 2]))
  newer = toy_save(phase, [2, 6, 0, 4])
  tab.store(:local, save_key, newer, is_heard: false)
  for key in keys { tab.press(key) }
  if tab.is_visible(role(:dialog)) { tab.click(css("dialog button:last-of-type")) }
  expect stored_text(tab) == newer
}

// This finds the controls by the Tab key, so it covers one that's added later.
test "no control changes a save that its tab hasn't shown" {
  set_time_limit(120s)
  phase = each(Phase.all)
  last_control = if phase == :listening { "Hint" } else { css(".entry") }
  tab = open_toy()
  tab.store(:local, save_key, toy_save(phase, [4, 0, 6, 2]))
  for stop in 0..40 {
    // Pressing a control may replace it and move the focus, so each is counted from the first.
    tab.focus(css("[role=tab][aria-selected=true]"))
    for _ in 0..stop { tab.press("tab") }
    is_last = tab.is_focused(last_control)
    for key in ["space", "right"] { expect_no_change_from_behind(tab, phase, [key]) }
    expect_no_change_from_behind(tab, phase, ["1", "space"])
    if is_last { return }
  }

  panic("the Tab key never reached the last control")
}

test "nor does any shortcut" {
  set_time_limit(120s)
  phase = each(Phase.all)
  tab = open_toy()
  for key in "abcdefghijklmnopqrstuvwxyz1234".chars {
    expect_no_change_from_behind(tab, phase, ["4", "{key}"])
  }
}

test "a tab that catches up shows the switch as it's saved, and the next press works" {
  tab = open_toy(shows_steps: false)
  tab.store(:local, save_key, toy_save(:listening, [2, 6, 0, 4]), is_heard: false)
  tab.click("Show step counts")
  expect not tab.is_checked("Show step counts")
  expect tab.texts(css(".entry")) == ["Moon and Leaf no guess"]
  tab.click("Show step counts")
  expect tab.texts(css(".entry")) == ["Moon and Leaf 6 steps"]
}

test "a question about starting over doesn't apply to a round that another tab has moved on" {
  first = open_toy()
  press_pair(first, "Moon", "Leaf")
  first.click("Start over")
  press_pair(open_tab("/"), "Sun", "Moon")
  first.click("Scramble")
  expect first.count(css(".entry")) == 2
}

test "a round can be played to its end when nothing can be saved" {
  tab = open_toy()
  tab.set_storage_full(true)
  press_pair(tab, "Moon", "Leaf")
  finish_anyway(tab)
  expect tab.is_visible("Listen…") and tab.texts(css(".entry")) == ["Moon and Leaf 6 steps"]
}

// Plays the round in hand to its end, and returns the wiring that's then shown.
fn reveal_wiring(tab: BrowserTab) -> Arrangement {
  finish_anyway(tab)
  stored_progress(tab).round.game.revealed_wiring() else panic("the round is over")
}

test "clearing the site's data doesn't deal again the wiring that was just shown" {
  tab = open_tab("/")
  shown = reveal_wiring(tab)
  tab.store(:local, save_key, none)
  expect reveal_wiring(tab) != shown
}

// A new deal can match an earlier one by chance, so this asks only that they vary.
test "however often the save is cleared, the next round is a new deal" {
  is_heard = each(true, false)
  tab = open_tab("/")
  var wirings = Set<Arrangement>()
  for _ in 0..5 {
    wirings.add(reveal_wiring(tab))
    tab.store(:local, save_key, none, is_heard: is_heard)
    if not is_heard { tab.click("Show step counts") }
  }

  expect wirings.size > 2
}

test "an open tab keeps its round when the save is damaged, and saves it again" {
  tab = open_toy()
  press_pair(tab, "Moon", "Leaf")
  tab.store(:local, save_key, "\{\"round\": 3}", is_heard: each(true, false))
  press_pair(tab, "Sun", "Moon")
  tab.reload()
  expect tab.texts(css(".entry")) == ["Moon and Leaf 6 steps", "Sun and Moon 4 steps"]
}
