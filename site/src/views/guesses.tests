import test_tabs { BrowserTab, css, open_tab }
import ../helpers {
  Listener, open_guessed_toy, open_piano, open_toy, pencilled, piano_tab, press_pair, stored_text,
}
import ../sound/speaker { Speaker }

with test_tabs, Speaker = Listener {}

test "each of the piano's gaps can be tried once a pair is heard, and that changes nothing" {
  tab = open_piano(:school, [7, 0, 10, 3, 5], shows_steps: false)
  expect tab.count(css(".tries button")) == 0
  press_pair(tab, "Sun", "Moon")
  expect tab.count(css(".tries button")) == 6
  before = (tab.screen(), stored_text(tab))
  for steps in [2, 3, 4, 5, 7, 10] {
    tab.click("Try {steps} steps")
    expect Speaker.heard.last() == [55, 55 + steps, 55, 55 + steps]
    expect (tab.screen(), stored_text(tab)) == before
  }
}

type Way = touch | keyboard

fn operate(tab: BrowserTab, way: Way, label: Str) {
  match way {
    :touch => tab.tap(label)
    :keyboard => tab.press_in(label, "space")
  }
}

test "trying sounds and pencilling is silent, by touch and by keyboard" {
  way = each(Way.all)
  tab = open_toy(shows_steps: false)
  press_pair(tab, "Sun", "Moon")
  operate(tab, way, "Try 6 steps")
  expect pencilled(tab).is_empty()
  operate(tab, way, "Pencil in 2 steps")
  expect pencilled(tab) == ["2"]
  for steps in [6, 4, 2] { operate(tab, way, "Pencil in {steps} steps") }
  expect pencilled(tab) == ["4", "6"]
  operate(tab, way, "Rub out all")
  expect pencilled(tab).is_empty()
  expect Speaker.heard == [[55, 59, 55, 59], [55, 61, 55, 61]]
}

test "a line agrees with a guess if its gap is any of the numbers" {
  // The line has Sun and Leaf 4 steps apart.
  tab = open_toy(shows_steps: false)
  press_pair(tab, "Sun", "Leaf")
  for (steps, entry, arc, agreeing) in [
    (6, "6 steps?", "needs 6", 0),
    (2, "2 or 6 steps?", "2/6 ✗", 0),
    (4, "2, 4 or 6 steps?", "4/… ✓", 1),
    (6, "2 or 4 steps?", "2/4 ✓", 1),
  ] {
    tab.click("Pencil in {steps} steps")
    expect tab.texts(css(".entry .count")) == [entry] and tab.texts(css(".arc")) == [arc]
    expect tab.count(css(".verdict.agrees")) == agreeing
  }
}

test "guesses stay with their own pair and round, through a reload" {
  tab = open_toy(shows_steps: false)
  press_pair(tab, "Sun", "Moon")
  for steps in [6, 4] { tab.click("Pencil in {steps} steps") }
  press_pair(tab, "Sun", "Leaf")
  for target in ["Pencil in 2 steps", "Rub out all", piano_tab("School")] { tab.click(target) }
  press_pair(tab, "Sun", "Moon")
  expect pencilled(tab).is_empty()
  tab.reload()
  tab.click(piano_tab("Toy"))
  expect tab.texts(css(".entry")) == ["Sun and Moon 4 or 6 steps?", "Sun and Leaf no guess"]
}

test "two tabs add to one guess, and neither loses the other's number" {
  first = open_guessed_toy()
  second = open_tab("/")
  first.click("Pencil in 6 steps")
  second.click("Pencil in 4 steps")
  first.click("Pencil in 2 steps")
  expect pencilled(first) == ["4", "6"] and pencilled(second) == ["4", "6"]
}
