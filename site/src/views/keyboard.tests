import test_tabs { css }
import ../gestures { Gesture, make }
import ../helpers { Listener, open_piano, open_toy, piano_tab, take_final_note_anyway }
import ../sound/speaker { Speaker }

with test_tabs, Speaker = Listener {}

test "two fingers on two keys sound their gap" {
  tab = open_toy()
  make(tab, [:touch("Moon"), :touch("Leaf"), :lift("Moon"), :lift("Leaf")])
  expect Speaker.heard == [[55, 61, 55, 61]]
  expect tab.texts(css(".entry")) == ["Moon and Leaf 6 steps"]
}

test "however keys are touched, just the pairs that were meant sound, and no key is left held" {
  set_time_limit(120s)
  (steps, pairs): (List<Gesture>, List<Text>) = each(
    ([:tap("Leaf"), :tap("Moon")], ["Moon and Leaf"]),
    ([:touch("Leaf"), :touch("Moon"), :lift("Moon"), :lift("Leaf")], ["Moon and Leaf"]),
    (
      [:tap("Sun"), :touch("Moon"), :touch("Leaf"), :lift("Moon"), :lift("Leaf")],
      ["Moon and Leaf"],
    ),
    (
      [:touch("Sun"), :touch("Moon"), :lift("Moon"), :touch("Drop"), :lift("Drop"), :lift("Sun")],
      ["Sun and Moon", "Sun and Drop"],
    ),
    (
      [:touch("Sun"), :touch("Moon"), :touch("Leaf"), :lift("Sun"), :lift("Moon"), :lift("Leaf")],
      [],
    ),
    ([:touch("Sun"), :touch("Moon"), :interrupt], []),
  )
  tab = open_toy()

  // A finger that had been left behind would spoil these two taps.
  make(tab, steps + [:tap("Leaf"), :tap("Drop")])
  expect tab.texts(css(".entry .pair")) == pairs + ["Leaf and Drop"]
  expect Speaker.heard.size == pairs.size + 1 and tab.count(css("[aria-pressed=true]")) == 0
}

test "two fingers on one key aren't a pair" {
  tab = open_toy()
  tab.finger_down("Moon", 60.0, 90.0, finger: 1)
  tab.finger_down("Moon", 80.0, 110.0, finger: 2)
  tab.finger_up(finger: 1)
  tab.finger_up(finger: 2)
  expect Speaker.heard.is_empty() and tab.count(css(".entry")) == 0
}

test "a finger whose key was taken away isn't paired with a later one" {
  set_time_limit(120s)
  tab = open_piano(:school, [7, 0, 10, 3, 5])
  is_by_piano = each(true, false)
  make(tab, [:touch("Heart")])
  if is_by_piano {
    tab.click(piano_tab("Toy"))
    make(tab, [:lift("Heart")])

    // The browser takes that for a tap on the key that's now under the finger.
    tab.press("escape")
  } else {
    take_final_note_anyway(tab)
    make(tab, [:lift("Heart"), :click("Start over")])
  }

  make(tab, [:tap("Sun"), :tap("Moon")])
  expect tab.texts(css(".entry .pair")) == ["Sun and Moon"]
}

test "pinching the keyboard to zoom in spends no pair" {
  tab = open_toy()
  make(tab, [:touch("Moon"), :touch("Leaf"), :slide("Leaf", 230.0), :lift("Leaf"), :lift("Moon")])
  expect Speaker.heard.is_empty() and tab.count(css(".entry")) == 0
}
