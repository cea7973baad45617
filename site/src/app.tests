import test_tabs { BrowserTab, css, open_tab, wait }
import ./helpers { Listener, guess_pair, open_piano, open_toy, press_pair, take_final_note_anyway }

with test_tabs, Speaker = Listener {}

test "a first visit opens the toy piano, and says what to do" {
  tab = open_tab("/")
  expect tab.is_visible("Press any two keys")
  expect tab.texts(css(".piano-key")) == ["Sun", "Moon", "Leaf", "Drop"]
  expect not tab.is_checked("Show step counts")
}

test "one key makes no sound, and pressing it again lets it go" {
  tab = open_toy()
  tab.click("Sun")
  expect tab.is_visible("Sun won't play alone")
  tab.click("Sun")
  expect tab.is_visible("Press any two keys") and Speaker.heard.is_empty()
}

test "every pair sounds its gap above the same bass note, whichever key is first" {
  tab = open_toy()
  press_pair(tab, "Sun", "Moon")
  press_pair(tab, "Moon", "Sun")
  press_pair(tab, "Leaf", "Moon")
  press_pair(tab, "Sun", "Leaf")
  tab.click("Hear it again")
  expect Speaker.heard
    == [[55, 59, 55, 59], [55, 59, 55, 59], [55, 61, 55, 61], [55, 57, 55, 57], [55, 57, 55, 57]]
}

test "both keys stay down while their interval sounds" {
  tab = open_toy()
  press_pair(tab, "Drop", "Moon")
  wait(2s)
  expect tab.texts(css(".piano-key.down")) == ["Moon", "Drop"]
  wait(1s)
  expect tab.count(css(".piano-key.down")) == 0
}

test "the step count is shown only if it's asked for" {
  tab = open_piano(:school, [7, 0, 10, 3, 5], shows_steps: false)
  press_pair(tab, "Leaf", "Drop")
  expect not tab.has_text(css(".desk"), "7 steps")
  tab.click("Show step counts")
  expect tab.texts(css(".desk p")) == ["7 steps apart, a perfect fifth"]
}

test "the largest piano fits the screen, and its keys stay put whatever the desk says" {
  set_time_limit(120s)
  (width, height) = each((360, 740), (820, 1100), (1366, 660), (1280, 800))
  tab = open_piano(:chapel, [9, 2, 12, 5, 0, 10, 3, 7], shows_steps: false)
  tab.resize(width, height)
  top = keyboard_top(tab)
  press_pair(tab, "Heart", "Crown")
  expect keyboard_top(tab) == top and not tab.overflows_horizontally(css("html"))
  tab.click("Pencil in 12 steps")
  guess_pair(tab, "Moon", "Crown", [12])
  expect tab.is_visible(css(".desk .clash")) and keyboard_top(tab) == top
  tab.click("Heart")
  expect keyboard_top(tab) == top
  tab.click("Hint")
  expect tab.is_visible(css(".desk .partner")) and keyboard_top(tab) == top
  for label in ["Moon", "Pencil in 12 steps"] { tab.click(label) }
  expect tab.has_text(css(".desk"), "At least two") and keyboard_top(tab) == top
  take_final_note_anyway(tab)
  expect keyboard_top(tab) == top
  tab.click("Play the tune")
  tab.click("Stop")
  expect keyboard_top(tab) == top and not tab.overflows_horizontally(css("html"))
}

fn keyboard_top(tab: BrowserTab) -> F64 {
  tab.bounding_box(css(".keyboard")).y - tab.bounding_box(css("h1")).y
}

test "clicking and typing at random breaks nothing" {
  set_time_limit(120s)
  open_piano(:school, [7, 0, 10, 3, 5]).run_random_steps(120)
}
