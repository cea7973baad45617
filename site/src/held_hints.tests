// Hints that are asked for while a piano key is held.
import test_tabs { BrowserTab, css, open_tab }
import ./gestures { Gesture, make }
import ./helpers {
  Listener, arrange, finish_anyway, held, hint, medals_won, open_guessed, open_piano,
  open_school_by_ear, open_toy, parlor_wiring, piano_tab, press_pair, save_key, school_wiring,
  stored_text, tile,
}
import ./rules/evidence { Pair }
import ./rules/scale { Arrangement }
import ./sound/speaker { Speaker }

with test_tabs, Speaker = Listener {}

fn desk(tab: BrowserTab) -> Text { tab.texts(css(".desk p")).join("") }

const no_partner = "Press a second key to hear how far apart they are."

test "a hint names the held key's partner in silence, and one more press sounds the pair" {
  tab = open_toy(shows_steps: false)
  tab.click("Drop")
  if each(true, false) { tab.click("Hint") } else { tab.press("h") }
  expect hint(tab) == "Try Sun and Drop." and tab.texts(css(".hinted")) == ["Sun", "Drop"]
  expect held(tab) == ["Drop"] and desk(tab) == "Try it with Sun"
  expect Speaker.heard.is_empty() and tab.is_visible("0 pairs heard")

  tab.click("Sun")
  expect Speaker.heard == [[55, 57, 55, 57]]
  expect hint(tab) == "" and tab.count(css(".hinted")) == 0
}

fn open_parlor() -> BrowserTab {
  tab = open_piano(:parlor, parlor_wiring, shows_steps: false)
  press_pair(tab, "Sun", "Moon")
  press_pair(tab, "Leaf", "Drop")
  tab
}

test "a hint stays as it was given, and asking again goes by the key that's held then" {
  tab = open_parlor()
  tab.click("Drop")
  tab.click("Hint")
  expect hint(tab) == "Try Drop and Heart."
  tab.click("Drop")
  expect hint(tab) == "Try Drop and Heart." and held(tab).is_empty()
  tab.click("Bell")
  expect hint(tab) == "Try Drop and Heart." and desk(tab) == no_partner
  tab.press("h")
  expect hint(tab) == "Try Sun and Bell." and desk(tab) == "Try it with Sun"

  // This pair is nothing new.
  tab.press("r")
  expect hint(tab) == "Try Sun and Bell." and held(tab).is_empty()
  tab.press("h")
  expect hint(tab) == "Try Sun and Heart."
}

test "a key that's picked up on the line isn't held, and the desk goes by either hinted key" {
  tab = open_parlor()
  tab.click(tile("Drop"))
  tab.click("Hint")
  expect hint(tab) == "Try Sun and Heart." and tab.count(css(".partner")) == 0
  tab.click("Heart")
  expect desk(tab) == "Try it with Sun" and tab.count(css(".partner .key-0")) == 1
  press_pair(tab, "Heart", "Sun")
  expect desk(tab) == "Try it with Heart" and tab.count(css(".partner .key-4")) == 1
}

test "a held key's hint goes by the true intervals, and by nothing else of the wiring" {
  set_time_limit(120s)
  (wiring, guess, shows_steps): (Arrangement, List<Int>, Bool) = each(
    ([3, 7, 0, 5, 1, 6, 2, 4], [], false),
    ([3, 7, 0, 5, 1, 6, 2, 4], [7], false),
    ([3, 7, 0, 5, 1, 6, 2, 4], [], true),
    ([4, 0, 7, 2, 6, 1, 5, 3], [], false),
  )
  pairs = [Pair.of_keys(0, 1), Pair.of_keys(2, 3), Pair.of_keys(3, 5)]
  tab = open_guessed(:grand, wiring, pairs, _ => copy guess)
  if shows_steps { tab.click("Show step counts") }
  tab.click("Hint")
  expect hint(tab) == "Try Heart and Fish."
  for label in ["Moon", "Hint"] { tab.click(label) }
  expect hint(tab) == "Try Moon and Bell."
  for label in ["Moon", "Crown", "Hint"] { tab.click(label) }
  expect hint(tab) == "Try Heart and Crown."
}

test "a hint for a held key costs On par, and no other medal" {
  tab = open_school_by_ear()
  press_pair(tab, "Sun", "Moon")
  press_pair(tab, "Moon", "Leaf")
  for label in ["Heart", "Hint"] { tab.click(label) }
  expect hint(tab) == "Try Sun and Heart."
  tab.click("Sun")
  arrange(tab, school_wiring)
  finish_anyway(tab)
  expect tab.texts(css(".notebook .heading > *")) == ["3 pairs heard", "Par is 4"]
  expect medals_won(tab) == ["In tune", "By ear"]
}

// These put Leaf on the middle string, so all its intervals are known without being heard.
fn open_school_with_leaf_known() -> BrowserTab {
  tab = open_school_by_ear()
  press_pair(tab, "Moon", "Drop")
  press_pair(tab, "Sun", "Heart")
  Speaker.heard = []
  tab
}

const leaf_is_left_out = "Leaf has nothing more to tell. Try Sun and Moon."

test "a held key that has nothing left to tell gets the usual hint, at the usual cost" {
  tab = open_school_with_leaf_known()
  for label in ["Leaf", "Hint"] { tab.click(label) }
  expect tab.texts(css(".hinted")) == ["Sun", "Moon"]
  arrange(tab, school_wiring)
  finish_anyway(tab)
  expect medals_won(tab) == ["In tune", "By ear"]
}

test "a held key that the hint leaves out is let go, with the reason, so the hinted pair sounds" {
  tab = open_school_with_leaf_known()
  for label in ["Leaf", "Hint"] { tab.click(label) }
  expect held(tab).is_empty() and hint(tab) == leaf_is_left_out and Speaker.heard.is_empty()
  tab.click("Sun")
  expect desk(tab) == "Try it with Moon" and hint(tab) == leaf_is_left_out
  expect Speaker.heard.is_empty()
  tab.click("Moon")
  expect Speaker.heard == [[55, 62, 55, 62]] and tab.is_visible("3 pairs heard")
  expect hint(tab) == "No other pair can tell you more." and tab.count(css(".hinted")) == 0
}

test "with no hint left to give, asking with a key held costs nothing" {
  tab = open_school_by_ear()
  for name in ["Moon", "Drop", "Sun", "Heart", "Sun", "Moon", "Leaf"] { tab.click(name) }
  tab.press("h")
  expect hint(tab) == "No other pair can tell you more." and held(tab) == ["Leaf"]
  arrange(tab, school_wiring)
  finish_anyway(tab)
  expect medals_won(tab) == ["In tune", "On par", "By ear"]
}

test "a key that's held in one tab makes no difference to another's hint" {
  first = open_toy()
  second = open_tab("/")
  first.click("Drop")
  second.click("Hint")
  expect hint(second) == "Try Sun and Moon."
}

// How a key is kept down, and how the hint is then asked for.
type Way = mouse_and_shortcut | finger_and_shortcut | two_fingers

fn keep_down(tab: BrowserTab, way: Way, name: Str) {
  make(tab, [if way == :mouse_and_shortcut { :mouse_down(name) } else { :touch(name) }])
}

fn ask(tab: BrowserTab, way: Way) {
  if way == :two_fingers { make(tab, [:touch("Hint"), :lift("Hint")]) } else { tab.press("h") }
}

fn let_up(tab: BrowserTab, way: Way, name: Str) {
  make(tab, [if way == :mouse_and_shortcut { :mouse_up } else { :lift(name) }])
}

test "Hint goes by the key that's still down, which is held when it comes up" {
  way = each(Way.all)
  tab = open_parlor()
  Speaker.heard = []
  keep_down(tab, way, "Drop")
  ask(tab, way)
  expect hint(tab) == "Try Drop and Heart."
  let_up(tab, way, "Drop")
  expect held(tab) == ["Drop"] and desk(tab) == "Try it with Heart" and Speaker.heard.is_empty()
}

test "Hint goes by a key that's already held, and not by one that's only down" {
  way = each(Way.all)
  tab = open_parlor()
  tab.click("Bell")
  keep_down(tab, way, "Drop")
  ask(tab, way)
  expect hint(tab) == "Try Sun and Bell." and held(tab) == ["Bell"]
}

test "a key that's down, and that the hint leaves out, isn't held when it comes up" {
  way = each(Way.all)
  tab = open_school_with_leaf_known()
  keep_down(tab, way, "Leaf")
  ask(tab, way)
  expect hint(tab) == leaf_is_left_out
  let_up(tab, way, "Leaf")
  expect held(tab).is_empty() and hint(tab) == leaf_is_left_out and Speaker.heard.is_empty()
}

test "whichever key is kept down, and however, all goes on as if it had been clicked first" {
  set_time_limit(120s)
  (way, name) = (each(Way.all), each("Sun", "Moon", "Leaf", "Drop", "Heart"))
  tab = open_school_with_leaf_known()
  save = stored_text(tab)
  outcomes = [false, true].map(is_kept_down => {
    tab.store(:local, save_key, save)
    tab.reload()
    Speaker.heard = []
    if is_kept_down {
      keep_down(tab, way, name)
      ask(tab, way)
      let_up(tab, way, name)
    } else {
      for label in [name, "Hint"] { tab.click(label) }
    }

    shown = (hint(tab), held(tab), desk(tab), copy Speaker.heard)
    for label in [name, "Moon"] { tab.tap(label) }
    (shown, held(tab), stored_text(tab))
  })

  expect outcomes[0] == outcomes[1]
}

const for_no_key = "Try Sun and Moon."
const for_drop = "Try Sun and Drop."

// Each row has the hint and the held key that are left at the end.
test "Hint takes a key only if it alone is down, and coming up holds none that it left out" {
  set_time_limit(120s)
  (steps, said, key): (List<Gesture>, Str, Str) = each(
    ([:mouse_down("Drop"), :typed("h"), :typed("h"), :mouse_up], for_drop, "Drop"),
    ([:mouse_down("Drop"), :typed("h"), :typed("escape"), :mouse_up], for_drop, ""),
    ([:mouse_down("Drop"), :typed("h"), :mouse_to("Flip"), :mouse_up], for_drop, "Drop"),
    (
      [:mouse_down("Drop"), :typed("h"), :mouse_to("Flip"), :mouse_up, :typed("space")],
      for_drop,
      "",
    ),
    ([:mouse_down("Drop"), :mouse_to("Heart"), :typed("h"), :mouse_up], for_no_key, ""),
    (
      [:mouse_down("Drop"), :mouse_to("Flip"), :mouse_to("Drop"), :typed("h"), :mouse_up],
      for_drop,
      "Drop",
    ),
    (
      [:mouse_down("Drop"), :mouse_to("Flip"), :mouse_up, :mouse_to("Drop"), :typed("h")],
      for_no_key,
      "",
    ),
    ([:mouse_down("Drop"), :touch("Hint"), :lift("Hint"), :mouse_up], for_drop, "Drop"),
    ([:click("Leaf"), :mouse_down("Leaf"), :typed("h"), :mouse_up], leaf_is_left_out, ""),
    ([:click("Leaf"), :mouse_down("Drop"), :typed("h"), :mouse_up], leaf_is_left_out, ""),
    ([:click("Leaf"), :mouse_down("Sun"), :typed("h"), :mouse_up], leaf_is_left_out, "Sun"),
    ([:touch("Drop"), :click("Hint"), :lift("Drop")], for_drop, "Drop"),
    ([:touch("Drop"), :interrupt, :typed("h")], for_no_key, ""),
    ([:touch("Drop"), :touch("Heart"), :typed("h"), :interrupt], for_no_key, ""),
    ([:touch("Drop"), :touch("Heart"), :touch("Hint"), :lift("Hint"), :interrupt], "", ""),
    (
      [:touch("Sun"), :touch("Drop"), :touch("Heart"), :lift("Sun"), :lift("Heart"), :typed("h")],
      for_drop,
      "Drop",
    ),
    (
      [:touch("Leaf"), :typed("h"), :touch("Sun"), :lift("Sun"), :lift("Leaf")],
      leaf_is_left_out,
      "",
    ),
    ([:click("Leaf"), :touch("Hint"), :lift("Hint")], leaf_is_left_out, ""),
  )
  tab = open_school_with_leaf_known()
  make(tab, steps)
  expect (hint(tab), held(tab).join("")) == (said, key) and Speaker.heard.is_empty()
}

test "a key that's down is still pressed with a second, whether or not a hint came between" {
  (steps, pair): (List<Gesture>, Str) = each(
    (
      [:touch("Drop"), :touch("Hint"), :lift("Hint"), :touch("Sun"), :lift("Sun"), :lift("Drop")],
      "Sun and Drop",
    ),
    ([:mouse_down("Drop"), :typed("h"), :typed("1"), :mouse_up], "Sun and Drop"),
    ([:click("Heart"), :mouse_down("Drop"), :typed("h"), :mouse_up], "Drop and Heart"),
  )
  tab = open_school_with_leaf_known()
  make(tab, steps)
  expect tab.texts(css(".entry .pair"))[2..] == [pair] and held(tab).is_empty()
}

test "a pinch between a key and Hint asks for no hint, whichever finger moves or lifts first" {
  set_time_limit(120s)
  (moved, x) = (each("Drop", "Hint"), each(-60.0, 120.0))
  (first, last) = each(("Hint", "Drop"), ("Drop", "Hint"))
  tab = open_school_with_leaf_known()
  save = stored_text(tab)
  make(tab, [:touch("Drop"), :touch("Hint"), :slide(moved, x), :lift(first), :lift(last)])
  expect hint(tab) == "" and held(tab).is_empty() and stored_text(tab) == save
}

test "with no hint left to give, a key that's down is only held as usual" {
  tab = open_school_with_leaf_known()
  press_pair(tab, "Sun", "Moon")
  make(tab, [:mouse_down("Drop"), :typed("h")])
  expect held(tab).is_empty()
  tab.pointer_up()
  expect held(tab) == ["Drop"]
}

test "a key that Hint took while it was down isn't held at the piano that it comes up on" {
  tab = open_school_with_leaf_known()
  make(tab, [:mouse_down("Drop"), :typed("h")])
  open_tab("/").click(piano_tab("Toy"))
  expect tab.count(css(".piano-key")) == 4
  make(tab, [:mouse_to("Drop"), :mouse_up])
  expect held(tab).is_empty()
  tab.click("Drop")
  expect held(tab) == ["Drop"]
}
