import test_tabs { BrowserTab, css }
import ../helpers { Listener, open_piano, open_toy, press_pair, swap, tile }
import ../sound/speaker { Speaker }

with test_tabs, Speaker = Listener {}

fn arcs(tab: BrowserTab) -> List<Text> { tab.texts(css(".arc")) }

test "an arc says whether the line has its keys the right distance apart" {
  tab = open_toy()
  press_pair(tab, "Sun", "Moon")
  press_pair(tab, "Moon", "Leaf")
  press_pair(tab, "Moon", "Sun")
  expect arcs(tab) == ["needs 4", "needs 6"]
  swap(tab, "Moon", "Leaf")
  expect arcs(tab) == ["4 ✓", "needs 6"]
  expect tab.texts(css(".arc.agrees")) == ["4 ✓"] and tab.count(css(".arc.clashes")) == 1
  tab.click("Flip")
  expect arcs(tab) == ["4 ✓", "needs 6"]
}

test "an arc stands on its two keys, wherever they go" {
  tab = open_piano(:school, [7, 0, 10, 3, 5])
  press_pair(tab, "Sun", "Moon")
  swap(tab, "Sun", "Drop")
  arc = tab.bounding_box(css(".arc"))
  (low, high) = (tab.bounding_box(tile("Moon")), tab.bounding_box(tile("Sun")))
  expect arc.x.is_near(low.x + low.width / 2.0, 1.0)
  expect (arc.x + arc.width).is_near(high.x + high.width / 2.0, 1.0)
}

test "by ear, the arcs go by the player's guesses and give nothing away" {
  tab = open_toy(shows_steps: false)
  press_pair(tab, "Sun", "Moon")
  expect arcs(tab) == ["?"] and tab.texts(css(".guesses button")) == ["2", "4", "6"]

  // The true interval is 4, and the line has 2.
  tab.click("Pencil in 6 steps")
  expect arcs(tab) == ["needs 6"]
  tab.click("Rub out all")
  tab.click("Pencil in 2 steps")
  expect arcs(tab) == ["2 ✓"] and tab.texts(css(".guesses [aria-pressed=true]")) == ["2"]
  expect Speaker.heard.map(notes => notes[1]) == [59]

  tab.click("Show step counts")
  expect arcs(tab) == ["needs 4"]
}

test "pointing at a key, or picking it up, fades the other keys' arcs" {
  tab = open_toy()
  press_pair(tab, "Sun", "Moon")
  press_pair(tab, "Moon", "Leaf")
  tab.hover(tile("Sun"))
  expect tab.texts(css(".arc.faint")) == ["needs 6"]
  tab.hover("Flip")
  expect tab.count(css(".arc.faint")) == 0
  tab.click(tile("Leaf"))
  tab.hover(tile("Sun"))
  expect tab.texts(css(".arc.faint")) == ["needs 4"]
  tab.click(tile("Sun"))
  expect tab.count(css(".arc.faint")) == 0
}
