// Hints that are asked for while a piano key is held.
import test_tabs { BrowserTab, css, open_tab }
import ./helpers { Listener, medals_won, open_guessed, open_piano, open_toy, press_pair, tile }
import ./rules/evidence { Pair }
import ./rules/scale { Arrangement }
import ./sound/speaker { Speaker }

with test_tabs, Speaker = Listener {}

fn hint(tab: BrowserTab) -> Text { tab.texts(css(".hint p")).join("") }

fn held(tab: BrowserTab) -> List<Text> { tab.texts(css(".piano-key[aria-pressed=true]")) }

fn desk(tab: BrowserTab) -> Text { tab.texts(css(".desk p")).join("") }

const no_partner = "Press a second key to hear how far apart they are."

test "a hint names the held key's partner in silence, and one more press sounds the pair" {
  tab = open_toy(shows_steps: false)
  tab.click("Drop")
  if each(true, false) { tab.click("Hint") } else { tab.press("h") }
  expect hint(tab) == "Try Sun and Drop." and tab.texts(css(".hinted")) == ["Sun", "Drop"]
  expect held(tab) == ["Drop"] and desk(tab) == "Try it with Sun"
  expect Speaker.heard.is_empty() and tab.is_visible("0 pairs heard")

  tab.click("Sun")
  expect Speaker.heard == [[55, 57, 55, 57]]
  expect hint(tab) == "" and tab.count(css(".hinted")) == 0
}

fn open_parlor() -> BrowserTab {
  tab = open_piano(:parlor, [7, 0, 9, 2, 5, 4], shows_steps: false)
  press_pair(tab, "Sun", "Moon")
  press_pair(tab, "Leaf", "Drop")
  tab
}

test "a hint stays as it was given, and asking again goes by the key that's held then" {
  tab = open_parlor()
  tab.click("Drop")
  tab.click("Hint")
  expect hint(tab) == "Try Drop and Heart."
  tab.click("Drop")
  expect hint(tab) == "Try Drop and Heart." and held(tab).is_empty()
  tab.click("Bell")
  expect hint(tab) == "Try Drop and Heart." and desk(tab) == no_partner
  tab.press("h")
  expect hint(tab) == "Try Sun and Bell." and desk(tab) == "Try it with Sun"

  // This pair is nothing new.
  tab.press("r")
  expect hint(tab) == "Try Sun and Bell." and held(tab).is_empty()
  tab.press("h")
  expect hint(tab) == "Try Sun and Heart."
}

test "a key that's picked up on the line isn't held, and the desk goes by either hinted key" {
  tab = open_parlor()
  tab.click(tile("Drop"))
  tab.click("Hint")
  expect hint(tab) == "Try Sun and Heart." and tab.count(css(".partner")) == 0
  tab.click("Heart")
  expect desk(tab) == "Try it with Sun" and tab.count(css(".partner .key-0")) == 1
  press_pair(tab, "Heart", "Sun")
  expect desk(tab) == "Try it with Heart" and tab.count(css(".partner .key-4")) == 1
}

test "the partner goes by the true intervals, and by nothing else of the wiring" {
  set_time_limit(120s)
  (wiring, guess, shows_steps): (Arrangement, List<Int>, Bool) = each(
    ([3, 7, 0, 5, 1, 6, 2, 4], [], false),
    ([3, 7, 0, 5, 1, 6, 2, 4], [7], false),
    ([3, 7, 0, 5, 1, 6, 2, 4], [], true),
    ([4, 0, 7, 2, 6, 1, 5, 3], [], false),
  )
  pairs = [Pair.of_keys(0, 1), Pair.of_keys(2, 3), Pair.of_keys(3, 5)]
  tab = open_guessed(:grand, wiring, pairs, _ => copy guess)
  if shows_steps { tab.click("Show step counts") }
  tab.click("Hint")
  expect hint(tab) == "Try Heart and Fish."
  for label in ["Moon", "Hint"] { tab.click(label) }
  expect hint(tab) == "Try Moon and Bell."
  for label in ["Moon", "Crown", "Hint"] { tab.click(label) }
  expect hint(tab) == "Try Heart and Crown."
}

fn open_school() -> BrowserTab { open_piano(:school, [3, 10, 5, 0, 7], shows_steps: false) }

// Arranges that School's line as it's wired, and plays the tune.
fn win_despite_the_warning(tab: BrowserTab) {
  for name in ["Sun", "Moon", "Moon", "Heart", "Drop", "Heart"] {
    tab.press_in(tile(name), "enter")
  }

  for label in ["Final note", "Take it anyway", "Play the tune"] { tab.click(label) }
}

test "a hint for a held key costs On par, and no other medal" {
  tab = open_school()
  press_pair(tab, "Sun", "Moon")
  press_pair(tab, "Moon", "Leaf")
  for label in ["Heart", "Hint"] { tab.click(label) }
  expect hint(tab) == "Try Sun and Heart."
  tab.click("Sun")
  win_despite_the_warning(tab)
  expect tab.texts(css(".notebook .heading > *")) == ["3 pairs heard", "Par is 4"]
  expect medals_won(tab) == ["In tune", "By ear"]
}

// These put Leaf on the middle string, so all its intervals are known without being heard.
fn open_school_with_leaf_known() -> BrowserTab {
  tab = open_school()
  press_pair(tab, "Moon", "Drop")
  press_pair(tab, "Sun", "Heart")
  Speaker.heard = []
  tab
}

const leaf_is_left_out = "Leaf has nothing more to tell. Try Sun and Moon."

test "a held key that has nothing left to tell gets the usual hint, at the usual cost" {
  tab = open_school_with_leaf_known()
  for label in ["Leaf", "Hint"] { tab.click(label) }
  expect tab.texts(css(".hinted")) == ["Sun", "Moon"]
  win_despite_the_warning(tab)
  expect medals_won(tab) == ["In tune", "By ear"]
}

test "that key is let go, with the reason, so following the hint sounds the hinted pair" {
  tab = open_school_with_leaf_known()
  for label in ["Leaf", "Hint"] { tab.click(label) }
  expect held(tab).is_empty() and hint(tab) == leaf_is_left_out and Speaker.heard.is_empty()
  tab.click("Sun")
  expect desk(tab) == "Try it with Moon" and hint(tab) == leaf_is_left_out
  expect Speaker.heard.is_empty()
  tab.click("Moon")
  expect Speaker.heard == [[55, 62, 55, 62]] and tab.is_visible("3 pairs heard")
  expect hint(tab) == "No other pair can tell you more." and tab.count(css(".hinted")) == 0
}

test "with no hint left to give, asking with a key held costs nothing" {
  tab = open_school()
  for name in ["Moon", "Drop", "Sun", "Heart", "Sun", "Moon", "Leaf"] { tab.click(name) }
  tab.press("h")
  expect hint(tab) == "No other pair can tell you more." and held(tab) == ["Leaf"]
  win_despite_the_warning(tab)
  expect medals_won(tab) == ["In tune", "On par", "By ear"]
}

test "a key that's held in one tab makes no difference to another's hint" {
  first = open_toy()
  second = open_tab("/")
  first.click("Drop")
  second.click("Hint")
  expect hint(second) == "Try Sun and Moon."
}

// How a key is kept down, and how the hint is then asked for.
type Way = mouse_and_shortcut | finger_and_shortcut | two_fingers

fn keep_down(tab: BrowserTab, way: Way, name: Str) {
  key = css(".piano-key", text: name)
  if way == :mouse_and_shortcut {
    tab.hover(key)
    tab.pointer_down()
  } else {
    tab.finger_down(key, 40.0, 90.0)
  }
}

fn ask(tab: BrowserTab, way: Way) {
  if way != :two_fingers { return tab.press("h") }
  tab.finger_down("Hint", 30.0, 15.0, finger: 2)
  tab.finger_up(finger: 2)
}

fn let_up(tab: BrowserTab, way: Way) {
  if way == :mouse_and_shortcut { tab.pointer_up() } else { tab.finger_up() }
}

test "Hint goes by the key that's still down, which is held when it comes up" {
  way = each(Way.all)
  tab = open_parlor()
  Speaker.heard = []
  keep_down(tab, way, "Drop")
  ask(tab, way)
  expect hint(tab) == "Try Drop and Heart."
  let_up(tab, way)
  expect held(tab) == ["Drop"] and desk(tab) == "Try it with Heart" and Speaker.heard.is_empty()
}

test "a key that's already held comes first" {
  way = each(Way.all)
  tab = open_parlor()
  tab.click("Bell")
  keep_down(tab, way, "Drop")
  ask(tab, way)
  expect hint(tab) == "Try Sun and Bell." and held(tab) == ["Bell"]
}

test "a key that's down, and that the hint leaves out, isn't held when it comes up" {
  way = each(Way.all)
  tab = open_school_with_leaf_known()
  keep_down(tab, way, "Leaf")
  ask(tab, way)
  expect hint(tab) == leaf_is_left_out
  let_up(tab, way)
  expect held(tab).is_empty() and hint(tab) == leaf_is_left_out and Speaker.heard.is_empty()
}
