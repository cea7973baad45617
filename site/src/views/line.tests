import test_tabs { BrowserTab, css }
import ../helpers { Listener, line, open_piano, open_toy, swap, tile }
import ../sound/speaker { Speaker }

with test_tabs, Speaker = Listener {}

fn center(tab: BrowserTab, target: Str) -> F64 {
  box = tab.bounding_box(target)
  box.x + box.width / 2.0
}

test "picking two keys swaps them, and picking one twice puts it back" {
  tab = open_toy()
  swap(tab, "Sun", "Leaf")
  expect line(tab) == "Leaf Moon Sun Drop"
  tab.click(tile("Moon"))
  expect tab.is_visible("Now pick the key that Moon swaps with.")
  tab.click(tile("Moon"))
  swap(tab, "Drop", "Sun")
  expect line(tab) == "Leaf Moon Drop Sun" and Speaker.heard.is_empty()
}

test "Flip turns the line round, and puts down a key that was picked" {
  tab = open_toy()
  swap(tab, "Sun", "Moon")
  tab.click(tile("Sun"))
  tab.click("Flip")
  tab.click(tile("Drop"))
  expect line(tab) == "Drop Leaf Sun Moon"
}

test "the arrow keys move a key, and stop at the ends" {
  tab = open_toy()
  tab.press_in(tile("Moon"), "left")
  tab.press("left")
  expect line(tab) == "Moon Sun Leaf Drop"
  for _ in 0..4 { tab.press("right") }
  expect line(tab) == "Sun Leaf Drop Moon"
}

test "dragging a key onto another swaps them, and leaves nothing picked" {
  tab = open_toy()
  tab.drag(tile("Sun"), tile("Leaf"))
  expect line(tab) == "Leaf Moon Sun Drop" and tab.count(css(".tile[aria-pressed=true]")) == 0
}

test "a finger can drag a key, or tap two" {
  tab = open_toy()
  tab.finger_down(css("#tiles"), 104.0, 30.0)
  tab.finger_move(css("#tiles"), 800.0, 30.0)
  tab.finger_up()
  expect line(tab) == "Drop Moon Leaf Sun"
  tab.tap(tile("Moon"))
  tab.tap(tile("Leaf"))
  expect line(tab) == "Drop Leaf Moon Sun"
}

test "a drag that's interrupted changes nothing" {
  tab = open_toy()
  tab.finger_down(css("#tiles"), 104.0, 30.0)
  tab.finger_move(css("#tiles"), 800.0, 30.0)
  expect tab.count(css(".carried")) == 1
  tab.cancel_touch()

  tab.hover(tile("Moon"))
  tab.pointer_down()
  tab.point_at(css("#tiles"), 800.0, 30.0)
  tab.press("escape")
  tab.pointer_up()
  expect line(tab) == "Sun Moon Leaf Drop" and tab.count(css(".carried")) == 0
  expect tab.count(css(".tile[aria-pressed=true]")) == 0
}

test "each key stands over its step on the ruler, and the steps are evenly spaced" {
  tab = open_piano(:school, [7, 0, 10, 3, 5])
  swap(tab, "Sun", "Drop")
  expect tab.texts(css(".tick.string")) == ["0", "3", "5", "7", "10"]
  expect center(tab, tile("Sun")).is_near(center(tab, css(".tick", text: "7")), 1.0)
  (low, high) = (center(tab, tile("Drop")), center(tab, tile("Heart")))
  expect center(tab, tile("Moon")).is_near(low + 0.3 * (high - low), 1.0)
}
