import json
import test_tabs { css, open_tab }
import ../helpers { Listener, open_toy, peek, piano_tab, press_pair, stored_progress, win_toy }
import ../sound/speaker { Speaker }

with test_tabs, Speaker = Listener {}

test "players aren't all dealt the same first round at a piano" {
  title = each("Toy", "School")
  var wirings = Set<Text>()
  for player in 0..4 {
    tab = open_tab("/", browser: "player {player}")
    tab.click(piano_tab(title))
    tab.click("Flip")
    wirings.add(json.encode(stored_progress(tab).round.game))
  }

  expect wirings.size > 2
}

test "starting over asks before it empties the notebook" {
  tab = open_toy()
  press_pair(tab, "Moon", "Leaf")
  tab.click("Start over")
  tab.click("Keep going")
  expect tab.count(css(".entry")) == 1
  tab.click("Start over")
  tab.click("Scramble")
  expect tab.count(css(".entry")) == 0 and tab.texts(css(".alive strong")) == ["24"]
}

test "starting over keeps the medals, and the rounds at the other pianos" {
  tab = open_toy()
  win_toy(tab)
  tab.click("Next piano")
  press_pair(tab, "Heart", "Sun")
  left = tab.texts(css(".entry"))
  tab.click(piano_tab("Parlor"))
  tab.click("Start over")
  tab.click(piano_tab("School"))
  expect left.size == 1 and tab.texts(css(".entry")) == left and tab.count(css(".dot.won")) == 2
}

test "a peek or a hint isn't carried into a new round, where it would be free" {
  tab = open_toy()
  peek(tab)
  tab.click("Hint")
  expect tab.count(css(".strip .disc")) == 24 and tab.count(css(".hinted")) == 2
  tab.click("Start over")
  expect tab.count(css(".strip .disc")) == 0 and tab.count(css(".hinted")) == 0
}
