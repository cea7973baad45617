import test_tabs { css }
import ../helpers { Listener, line, open_toy, peek, piano_tab, press_pair, swap, tile }
import ../sound/speaker { Speaker }

with test_tabs, Speaker = Listener {}

test "each piano keeps its own round, through a reload" {
  tab = open_toy()
  press_pair(tab, "Moon", "Leaf")
  swap(tab, "Sun", "Drop")
  tab.click(piano_tab("Tavern"))
  expect tab.count(css(".piano-key")) == 7 and tab.count(css(".entry")) == 0
  expect tab.texts(css(".alive strong")) == ["5,040"]
  tab.reload()
  tab.click(piano_tab("Toy"))
  expect tab.texts(css(".entry")) == ["Moon and Leaf 6 steps"] and line(tab) == "Drop Moon Leaf Sun"
}

test "nothing that's half done follows the player to another piano" {
  tab = open_toy()
  tab.click(piano_tab("Grand"))
  tab.click("Hint")
  peek(tab)
  tab.click("Crown")
  tab.click(tile("Crown"))
  tab.click(piano_tab("Toy"))
  expect tab.is_visible("Press any two keys") and tab.is_visible("Peek")
  expect tab.count(css(".hinted")) == 0 and tab.has_text(css(".bench"), "Put the keys in order")
}
