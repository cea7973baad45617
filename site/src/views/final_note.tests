import test_tabs { BrowserTab, css, role }
import ../helpers {
  Listener, arrange, fitting, guess_pair, line, marked, open_misheard_parlor, open_piano, open_toy,
  parlor_wiring, peek, pencil_in, press_pair, solve_upside_down, swap, take_final_note_anyway, tile,
}
import ../sound/speaker { Speaker }

with test_tabs, Speaker = Listener {}

test "the final note sounds one key at its true pitch, and rules out the mirror" {
  tab = open_toy()
  solve_upside_down(tab)
  expect line(tab) == "Leaf Sun Drop Moon" and tab.has_text(css(".bench"), "Everything fits")
  tab.click("Final note")
  expect Speaker.heard.last() == [66] and tab.texts(css(".piano-key.down")) == ["Leaf"]
  expect tab.texts(css(".desk p")) == ["That's step 6, and your line has it at step 0."]
  expect tab.texts(css(".alive"))
    == ["1 arrangement is possible The final note ruled out the mirror."]
  expect tab.is_focused("Flip")
  expect tab.count(css(".strip .disc")) == 0
  peek(tab)
  expect tab.count(css(".strip .disc")) == 8
  expect tab.name_of(css(".strip.ruled-out")) == "Ruled out: Leaf, Sun, Drop, Moon"
  tab.click("Flip")
  expect tab.texts(css(".desk p")) == ["That's step 6, and your line has it at step 6."]
}

test "after the final note there are no more pairs, swaps, hints or notes, even after a reload" {
  tab = open_toy()
  solve_upside_down(tab)
  tab.click("Drop")
  tab.click(tile("Drop"))
  tab.click("Final note")
  expect tab.count(css("[aria-pressed=true]:is(.tile, .piano-key)")) == 0
  tab.reload()
  expect tab.is_disabled("Sun") and tab.is_disabled(tile("Sun"))
  expect not tab.is_visible("Final note") and not tab.is_visible("Hint")
  tab.click("Flip")
  tab.click("Hear it again")
  expect Speaker.heard.last() == [66]
}

test "by ear, the final note can be compared with the two end strings" {
  tab = open_piano(:school, [10, 0, 7, 3, 5], shows_steps: false)
  take_final_note_anyway(tab)
  tab.click("The lowest string")
  tab.click("The highest string")
  expect Speaker.heard == [[79], [69], [79]]
  expect tab.has_text(css(".desk"), "the low end") and not tab.has_text(css(".desk"), "step")
  tab.click("Flip")
  expect tab.has_text(css(".desk"), "the high end")
}

test "taking the final note too early asks first, and says why" {
  tab = open_toy()
  press_pair(tab, "Moon", "Leaf")
  tab.click("Final note")
  expect tab.has_text(role(:dialog), "4 arrangements are still possible")
  tab.click("Keep listening")
  press_pair(tab, "Sun", "Moon")
  swap(tab, "Moon", "Leaf")
  tab.click("Final note")
  expect tab.has_text(role(:dialog), "Your line isn't matched to 1 pair in the notebook.")
  tab.press("escape")
  expect Speaker.heard.size == 2 and tab.is_enabled("Sun")
}

fn is_invited(tab: BrowserTab) -> Bool {
  is_urged = tab.has_text(css(".bench"), "Take the final note")
  expect is_urged == (tab.count(css(".bench .primary")) == 1)
  is_urged
}

fn expect_warning(tab: BrowserTab, words: Str) {
  expect not is_invited(tab)
  tab.click("Final note")
  expect tab.has_text(role(:dialog), words)
  tab.click("Keep listening")
}

test "by ear, the final note's warning gives the first reason that applies" {
  tab = open_toy(shows_steps: false)
  for name in ["Leaf", "Drop"] { guess_pair(tab, "Sun", name, [6]) }
  expect tab.is_enabled("Hint")
  expect_warning(tab, "Your guesses clash")
  pencil_in(tab, [2, 4])
  expect fitting(tab) == "4"
  expect_warning(tab, "Another pair could still tell you more")
  press_pair(tab, "Sun", "Moon")
  press_pair(tab, "Moon", "Leaf")
  expect_warning(tab, "4 arrangements fit your guesses")
  pencil_in(tab, [2])
  expect_warning(tab, "Your line isn't matched to 2 pairs")
}

test "with unsure guesses, the final note isn't invited until only two arrangements fit" {
  tab = open_misheard_parlor()
  expect_warning(tab, "Your guesses clash")
  guess_pair(tab, "Moon", "Heart", [5])
  expect marked(tab).is_empty() and fitting(tab) == "2"
  guess_pair(tab, "Moon", "Bell", [5])
  expect fitting(tab) == "4"
  arrange(tab, parlor_wiring)
  expect tab.count(css(".verdict.agrees")) == 5
  expect_warning(tab, "4 arrangements fit your guesses")
  guess_pair(tab, "Moon", "Heart", [4])
  expect fitting(tab) == "2" and is_invited(tab)
  tab.click("Final note")
  expect not tab.is_visible(role(:dialog)) and Speaker.heard.last() == [60]
  tab.click(css(".entry", showing: "Moon and Bell"))
  expect fitting(tab) == "2"
    and tab.count(css(".guesses")) == 0
    and not tab.is_visible("Rub out all")
}

test "with step counts on, guesses that clash bring no warning about the final note" {
  tab = open_misheard_parlor()
  arrange(tab, parlor_wiring)
  tab.click("Show step counts")
  expect is_invited(tab)
  tab.click("Final note")
  expect not tab.is_visible(role(:dialog)) and Speaker.heard.last() == [60]
}

test "by ear, the final note asks first until every pair has a guess that the line agrees with" {
  tab = open_toy(shows_steps: false)
  solve_upside_down(tab)
  tab.click("Pencil in 4 steps")
  expect_warning(tab, "8 arrangements fit your guesses")
  tab.click(css(".entry", showing: "Moon and Leaf"))
  tab.click("Pencil in 6 steps")
  press_pair(tab, "Sun", "Drop")
  expect_warning(tab, "Your line isn't matched to 1 pair in the notebook.")
  tab.click("Pencil in 2 steps")
  tab.click("Final note")
  expect not tab.is_visible(role(:dialog)) and Speaker.heard.last() == [66]
}

test "a double click doesn't also press the button that takes its place" {
  tab = open_toy()
  solve_upside_down(tab)
  tab.double_click("Final note")
  expect tab.is_visible("Flip")
  tab.double_click("Play the tune")
  expect tab.is_visible("Listen…")
}
