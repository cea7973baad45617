import test_tabs { BrowserTab, css }
import ../helpers {
  Listener, fitting, guess_pair, marked, open_guessed_toy, open_misheard_parlor, open_piano,
  open_school_by_ear, open_toy, peek, pencil_in, press_pair, take_final_note_anyway, take_it_anyway,
}
import ../rules/scale { Arrangement }
import ../sound/speaker { Speaker }

with test_tabs, Speaker = Listener {}

fn places_that_say(tab: BrowserTab, words: Str) -> Int {
  [css(".desk"), css(".notebook")].count(place => tab.has_text(place, words))
}

test "the count follows each number that's pencilled in or rubbed out, whatever the wiring" {
  wiring: Arrangement = each([4, 0, 6, 2], [0, 6, 2, 4])
  tab = open_piano(:toy, wiring, shows_steps: false)
  press_pair(tab, "Sun", "Moon")
  expect tab.texts(css(".fitting"))
    == ["24 arrangements fit your guesses This goes by your ear alone."]
  tab.click("Try 6 steps")
  expect Speaker.heard.last() == [55, 61, 55, 61]
  expect tab.texts(css(".entry")) == ["Sun and Moon no guess"] and fitting(tab) == "24"
  pencil_in(tab, [6])
  expect fitting(tab) == "4"
    and tab.count(css(".face-down")) == 16
    and tab.count(css(".strip .disc")) == 0
  pencil_in(tab, [4])
  expect fitting(tab) == "12"
  tab.reload()
  expect fitting(tab) == "12"
  pencil_in(tab, [6])
  expect fitting(tab) == "8"
  tab.click("Rub out all")
  expect fitting(tab) == "24"
}

test "a clash marks the pairs that could end it, but only while step counts are off" {
  tab = open_misheard_parlor()
  for _ in 0..2 {
    expect fitting(tab) == "0" and places_that_say(tab, "Your guesses clash") == 2
    expect marked(tab) == ["Moon and Heart", "Moon and Bell"]
    expect tab.texts(css(".entry .count")) == [7, 9, 2, 4, 4].map(steps => "{steps} steps?")
    tab.click("Show step counts")
    expect marked(tab).is_empty() and places_that_say(tab, "guess") == 0
    expect tab.texts(css(".alive strong")) == ["2"]
    tab.click("Show step counts")
  }
}

test "with one pair marked, the notebook says so, and the desk says whether it's showing that pair" {
  tab = open_school_by_ear()
  guess_pair(tab, "Sun", "Moon", [10])
  guess_pair(tab, "Leaf", "Drop", [2])
  guess_pair(tab, "Leaf", "Heart", [2])
  guess_pair(tab, "Drop", "Heart", [7])
  expect marked(tab) == ["Drop and Heart"]
  expect tab.has_text(css(".notebook .clash"), "Without the one marked")
  expect tab.texts(css(".desk .clash")) == ["Your guesses clash. This is a marked pair."]
  tab.click(css(".entry", showing: "Sun and Moon"))
  expect tab.texts(css(".desk .clash")) == ["Your guesses clash. See the marks in the notebook."]
}

test "with several pairs marked, the notebook says how many" {
  tab = open_toy(shows_steps: false)
  for name in ["Moon", "Leaf"] { guess_pair(tab, "Sun", name, [6]) }
  expect tab.has_text(css(".notebook .clash"), "Without any one of the 2 marked")
}

test "if no one pair could end a clash, the page says that at least two guesses are wrong" {
  tab = open_toy(shows_steps: false)
  for name in ["Moon", "Leaf", "Drop"] { guess_pair(tab, "Sun", name, [6]) }
  expect marked(tab).is_empty()
  expect places_that_say(tab, "Your guesses clash") == 2
  expect places_that_say(tab, "At least two guesses are wrong") == 2
  tab.click("Rub out all")
  expect marked(tab) == ["Sun and Moon", "Sun and Leaf"]
  expect places_that_say(tab, "Your guesses clash") == 2 and places_that_say(tab, "At least") == 0
}

test "a clash is told of with a key held, in a peek and after the final note, until the round ends" {
  tab = open_misheard_parlor()
  for label in ["Sun", "Peek", "Peek anyway", "Hide", "Final note", take_it_anyway] {
    tab.click(label)
    expect places_that_say(tab, "Your guesses clash") == 2 and marked(tab).size == 2
  }

  tab.click("Play the tune")
  expect places_that_say(tab, "clash") == 0 and marked(tab).is_empty() and fitting(tab) == ""
}

test "the final note leaves the count and its mirror images alone, and the notebook says so" {
  tab = open_guessed_toy()
  take_final_note_anyway(tab)
  expect fitting(tab) == "12" and tab.count(css(".ruled-out")) == 0
  expect tab.is_visible("The final note is yours to judge, so it leaves this count alone.")
}

test "the count goes by a wrong guess, and a peek still goes by the true interval" {
  tab = open_guessed_toy()
  expect fitting(tab) == "12"
  peek(tab)
  expect tab.texts(css(".alive strong")) == ["8"] and fitting(tab) == ""
  tab.click("Hide")
  expect fitting(tab) == "12"
}
