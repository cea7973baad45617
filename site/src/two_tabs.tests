// Tabs that share one save. One that was frozen doesn't hear of what the others saved meanwhile.
import json
import test_tabs { BrowserTab, css, open_tab, role }
import ./helpers {
  Listener, open_toy, piano_tab, press_pair, save_key, stored_text, take_it_anyway,
}
import ./rules/evidence { Pair }
import ./rules/game { wired }
import ./rules/progress { Move, Progress }
import ./rules/scale { Arrangement }
import ./sound/speaker { Speaker }

with test_tabs, Speaker = Listener {}

test "two tabs play the same round, and neither is left with a stale hint or key" {
  first = open_toy()
  second = open_tab("/")
  first.click("Hint")
  first.click("Drop")
  press_pair(second, "Sun", "Moon")
  expect first.count(css(".hinted")) == 0
  press_pair(first, "Moon", "Leaf")
  expect second.texts(css(".entry")) == ["Sun and Moon 4 steps", "Moon and Leaf 6 steps"]
}

test "an open question about the final note doesn't apply to another tab's new round" {
  first = open_toy()
  second = open_tab("/")
  first.click("Final note")
  second.click(piano_tab("School"))
  first.click(take_it_anyway)
  expect first.is_enabled("Heart") and Speaker.heard.is_empty()
}

test "a question about starting over doesn't apply to a round that another tab has moved on" {
  first = open_toy()
  press_pair(first, "Moon", "Leaf")
  first.click("Start over")
  press_pair(open_tab("/"), "Sun", "Moon")
  first.click("Scramble")
  expect first.count(css(".entry")) == 2
}

const sun_and_moon = Move.press(Pair.of_keys(0, 1))

// Each row has what's pressed before the other tab's save, what's pressed after it, and the moves
// that the other tab has made in its new round.
test "a tab that missed another's new round only catches up, whatever it was in the middle of" {
  set_time_limit(120s)
  (first_steps, last_step, missed): (List<Text>, Text, List<Move>) = each(
    (["Peek", "Peek anyway"], "Hide", []),
    (["Peek"], "Peek anyway", []),
    (["Flip"], "Hint", []),
    (["Sun"], "Moon", []),
    ([], "Start over", [sun_and_moon]),
    (["Sun", "Moon", "Start over"], "Scramble", [sun_and_moon]),
    (["Final note"], take_it_anyway, [sun_and_moon]),
    (["Final note", take_it_anyway], "Play the tune", [sun_and_moon, :take_final_note]),
  )
  tab = open_toy()
  for label in first_steps { tab.click(label) }
  var newer = Progress(wired(:school, [7, 0, 10, 3, 5]))
  for move in missed { newer = newer.after(move, 0) }
  tab.store(:local, save_key, json.encode(newer), is_heard: false)
  sounds = Speaker.heard.size

  tab.click(last_step)
  expect stored_text(tab) == json.encode(newer) and Speaker.heard.size == sounds
  expect tab.count(css(".piano-key")) == 5 and tab.count(css(".hinted, .strip .disc")) == 0
  pairs: List<Text> = if missed.has(sun_and_moon) { ["Sun and Moon"] } else { [] }
  expect tab.texts(css(".entry .pair")) == pairs
}

type Phase = listening | turning | finished

fn toy_save(phase: Phase, wiring: Arrangement) -> Text {
  var played = wired(:toy, wiring)
  played.press(Pair.of_keys(1, 2))
  if phase != :listening { played.take_final_note() }
  if phase == :finished { played.finish() }
  json.encode(Progress(played))
}

// The two rounds have the same controls, so the focus stays put as the tab goes from one to the
// other.
fn expect_no_change_from_behind(tab: BrowserTab, phase: Phase, keys: [Text]) {
  tab.store(:local, save_key, toy_save(phase, [4, 0, 6, 2]))
  newer = toy_save(phase, [2, 6, 0, 4])
  tab.store(:local, save_key, newer, is_heard: false)
  for key in keys { tab.press(key) }
  if tab.is_visible(role(:dialog)) { tab.click(css("dialog button:last-of-type")) }
  expect stored_text(tab) == newer
}

// This finds the controls by the Tab key, so it covers one that's added later.
test "no control changes a save that its tab hasn't shown" {
  set_time_limit(120s)
  phase = each(Phase.all)
  last_control = if phase == :listening { "Hint" } else { css(".entry") }
  tab = open_toy()
  tab.store(:local, save_key, toy_save(phase, [4, 0, 6, 2]))
  for stop in 0..40 {
    // Pressing a control may replace it and move the focus, so each is counted from the first.
    tab.focus(css("[role=tab][aria-selected=true]"))
    for _ in 0..stop { tab.press("tab") }
    is_last = tab.is_focused(last_control)
    for key in ["space", "right"] { expect_no_change_from_behind(tab, phase, [key]) }
    expect_no_change_from_behind(tab, phase, ["1", "space"])
    if is_last { return }
  }

  panic("the Tab key never reached the last control")
}

test "no shortcut changes a save that its tab hasn't shown" {
  set_time_limit(120s)
  phase = each(Phase.all)
  tab = open_toy()
  for key in "abcdefghijklmnopqrstuvwxyz1234".chars {
    expect_no_change_from_behind(tab, phase, ["4", "{key}"])
  }
}

test "a tab that catches up shows the switch as it's saved, and the next press works" {
  tab = open_toy(shows_steps: false)
  tab.store(:local, save_key, toy_save(:listening, [2, 6, 0, 4]), is_heard: false)
  tab.click("Show step counts")
  expect not tab.is_checked("Show step counts")
  expect tab.texts(css(".entry")) == ["Moon and Leaf no guess"]
  tab.click("Show step counts")
  expect tab.texts(css(".entry")) == ["Moon and Leaf 6 steps"]
}
