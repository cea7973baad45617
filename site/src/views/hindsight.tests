import test_tabs { BrowserTab, css }
import ../helpers {
  Listener, arrange, fitting, guess_pair, marked, medals_won, open_piano, open_toy, parlor_wiring,
  take_it_anyway,
}
import ../sound/speaker { Speaker }

with test_tabs, Speaker = Listener {}

fn expect_no_grades_until_finished(tab: BrowserTab) {
  for label in ["Final note", take_it_anyway, "Play the tune"] {
    expect tab.count(css(".totals, .graded")) == 0
    tab.click(label)
  }
}

test "once the round is over, each guess is graded beside its true count, and both can be heard" {
  tab = open_piano(:parlor, parlor_wiring, shows_steps: false)
  guess_pair(tab, "Moon", "Sun", [7])
  guess_pair(tab, "Moon", "Leaf", [9])
  guess_pair(tab, "Moon", "Bell", [])
  guess_pair(tab, "Moon", "Drop", [2, 3])
  guess_pair(tab, "Moon", "Heart", [4])
  expect fitting(tab) == "2" and marked(tab).is_empty()
  arrange(tab, parlor_wiring)
  expect_no_grades_until_finished(tab)
  for _ in 0..2 {
    expect tab.texts(css(".totals")) == ["Your guesses: 2 right, 1 unsure, 1 misheard"]
    expect tab.texts(css("li:has(.entry)")) == [
      "Sun and Moon 7 steps right you guessed 7",
      "Moon and Leaf 9 steps right you guessed 9",
      "Moon and Bell 4 steps",
      "Moon and Drop 2 steps unsure you guessed 2 3",
      "Moon and Heart 5 steps misheard you guessed 4",
    ]

    Speaker.heard = []
    tab.click(css(".entry", showing: "Moon and Heart"))
    for steps in [4, 2, 3] { tab.click("Hear your guess of {steps} steps") }
    expect Speaker.heard == [[55, 60, 55, 60], [55, 59, 55, 59], [55, 57, 55, 57], [55, 58, 55, 58]]
    expect medals_won(tab) == ["In tune", "On par", "By ear"]
    tab.click("Show step counts")
    tab.reload()
  }
}

test "a round that ends with no guess has no totals of grades" {
  tab = open_toy(shows_steps: false)
  guess_pair(tab, "Sun", "Moon", [4])
  tab.click("Rub out all")
  expect_no_grades_until_finished(tab)
  expect tab.count(css(".totals, .graded")) == 0
}

test "guesses are graded even if the round was finished with step counts on" {
  tab = open_toy(shows_steps: false)
  guess_pair(tab, "Sun", "Moon", [2, 6])
  tab.click("Show step counts")
  expect_no_grades_until_finished(tab)
  expect tab.texts(css(".totals")) == ["Your guesses: 0 right, 0 unsure, 1 misheard"]
}
