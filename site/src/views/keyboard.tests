import test_tabs { BrowserTab, css }
import ../helpers { Listener, open_toy }
import ../sound/speaker { Speaker }

with test_tabs, Speaker = Listener {}

fn touch(tab: BrowserTab, key: Int, finger: Int) {
  tab.finger_down(css(".piano-key.key-{key}"), 60.0, 90.0, finger: finger)
}

test "two fingers on two keys sound their gap" {
  tab = open_toy()
  touch(tab, 1, finger: 1)
  touch(tab, 2, finger: 2)
  tab.finger_up(finger: 1)
  tab.finger_up(finger: 2)
  expect Speaker.heard == [[55, 61, 55, 61]]
  expect tab.texts(css(".entry")) == ["Moon and Leaf 6 steps"]
}
