import test_tabs { css, wait }
import ../helpers { finish_anyway, open_toy, press_pair }

// The other page tests replace the Speaker. This one can't hear anything, but fails if the browser
// refuses one of the real one's calls. site/test/speaker.py listens to it.
test "a whole round can be played through Web Audio" with test_tabs {
  tab = open_toy()
  press_pair(tab, "Sun", "Moon")
  press_pair(tab, "Leaf", "Moon")
  finish_anyway(tab)
  wait(1s)
  tab.click("Stop")
  expect tab.texts(css(".desk h2")) == ["4 keys are on the wrong strings"]
}
