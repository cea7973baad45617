import test_tabs { css }
import ../helpers {
  Listener, finish_anyway, line, open_piano, open_toy, stored_text, take_final_note_anyway, tile,
}
import ../sound/speaker { Speaker }

with test_tabs, Speaker = Listener {}

test "the number keys press the piano's keys, and letters do the rest" {
  tab = open_toy()
  for key in ["5", "2", "3", "r", "h", "f"] { tab.press(key) }
  expect Speaker.heard == [[55, 61, 55, 61], [55, 61, 55, 61]]
  expect tab.count(css(".hinted")) == 2 and line(tab) == "Drop Leaf Moon Sun"
}

test "with nothing heard, there's nothing to hear again" {
  tab = open_toy()
  tab.press("r")
  expect Speaker.heard.is_empty()
}

test "Escape lets go of a key on the piano and on the line" {
  tab = open_toy()
  tab.click("Sun")
  tab.click(tile("Sun"))
  tab.press("escape")
  expect tab.is_visible("Press any two keys")
    and tab.has_text(css(".bench"), "Put the keys in order")
}

test "shortcuts can't get another pair or a hint after the final note" {
  tab = open_toy()
  take_final_note_anyway(tab)
  for key in ["2", "3", "h", "r"] { tab.press(key) }
  expect Speaker.heard == [[64], [64]] and tab.count(css(".hinted")) == 0
}

test "once the round is over, R plays the tune on the player's line, and F and H do nothing" {
  tab = open_toy(shows_steps: false)
  finish_anyway(tab)
  for label in ["Stop", "Hear it as written"] { tab.click(label) }
  expect Speaker.heard.last()?.first_items(3) == [64, 62, 60]
  tab.click("Stop")
  tab.press("r")
  expect Speaker.heard.last()?.first_items(3) == [66, 60, 64]
  tab.click("Stop")

  save = stored_text(tab)
  Speaker.heard = []
  for key in ["f", "h"] {
    tab.press(key)
    expect Speaker.heard.is_empty() and stored_text(tab) == save
  }
}

test "Escape doesn't take the final note back" {
  tab = open_toy()
  take_final_note_anyway(tab)
  expect tab.texts(css(".desk p")) == ["That's step 4, and your line has it at step 0."]
  tab.press("escape")
  expect tab.count(css(".tile:disabled")) == 4 and not tab.is_visible("Final note")
  tab.click("Flip")
  tab.click("Hear it again")
  expect line(tab) == "Drop Leaf Moon Sun" and Speaker.heard == [[64], [64]]
}

test "the shortcuts still work while the step counts' switch has the focus" {
  tab = open_toy()
  tab.click("Show step counts")
  tab.press("1")
  expect tab.is_visible("Sun won't play alone")
}

test "holding two number keys down spends only their own pair" {
  tab = open_toy()
  tab.key_down("1")
  tab.key_down("2")
  tab.key_repeat("2")
  tab.key_up("1")
  tab.key_up("2")
  tab.press("3")
  tab.press("4")
  expect tab.texts(css(".entry .pair")) == ["Sun and Moon", "Leaf and Drop"]
}

test "any shortcut does the same when it's held down as when it's tapped" {
  set_time_limit(120s)
  (tapped, held) = (open_toy(), open_piano(:toy, [4, 0, 6, 2], browser: "other"))
  for character in "12abcdefghijklmnopqrstuvwxyz34".chars {
    key = "{character}"
    Speaker.heard = []
    tapped.press(key)
    sounds = copy Speaker.heard

    Speaker.heard = []
    held.key_down(key)
    held.key_repeat(key)
    held.key_up(key)
    expect (held.screen(), Speaker.heard) == (tapped.screen(), sounds)
  }
}
