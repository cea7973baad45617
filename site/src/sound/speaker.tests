import test_tabs { css, wait }
import ../helpers { open_toy, press_pair }

// The other page tests replace the Speaker. This one can't hear anything, but fails if the browser
// refuses one of the real one's calls. site/test/speaker.py listens to it.
test "a whole round can be played through Web Audio" with test_tabs {
  tab = open_toy()
  press_pair(tab, "Sun", "Moon")
  press_pair(tab, "Leaf", "Moon")
  tab.click("Final note")
  tab.click("Take it anyway")
  tab.click("Play the tune")
  wait(1s)
  tab.click("Stop")
  expect tab.texts(css(".desk h2")) == ["4 keys are on the wrong strings"]
}
