import test_tabs { BrowserTab, css }
import ../helpers { Listener, open_piano, open_toy, take_it_anyway }
import ../sound/speaker { Speaker }

with test_tabs, Speaker = Listener {}

fn touch(tab: BrowserTab, key: Int, finger: Int) {
  tab.finger_down(css(".piano-key.key-{key}"), 60.0, 90.0, finger: finger)
}

test "two fingers on two keys sound their gap" {
  tab = open_toy()
  touch(tab, 1, finger: 1)
  touch(tab, 2, finger: 2)
  tab.finger_up(finger: 1)
  tab.finger_up(finger: 2)
  expect Speaker.heard == [[55, 61, 55, 61]]
  expect tab.texts(css(".entry")) == ["Moon and Leaf 6 steps"]
}

// A finger's number is one more than its key's.
type Gesture = down(Int) | up(Int) | tap(Str) | click(Str) | interrupt

fn make(tab: BrowserTab, gestures: [Gesture]) {
  for gesture in gestures {
    match gesture {
      :down(key) => touch(tab, key, finger: key + 1)
      :up(key) => tab.finger_up(finger: key + 1)
      :tap(label) => tab.tap(label)
      :click(label) => tab.click(label)
      :interrupt => tab.cancel_touch()
    }
  }
}

test "however keys are touched, just the pairs that were meant sound, and no key is left held" {
  set_time_limit(120s)
  (gestures, pairs): (List<Gesture>, List<Text>) = each(
    ([:tap("Leaf"), :tap("Moon")], ["Moon and Leaf"]),
    ([:down(2), :down(1), :up(1), :up(2)], ["Moon and Leaf"]),
    ([:tap("Sun"), :down(1), :down(2), :up(1), :up(2)], ["Moon and Leaf"]),
    ([:down(0), :down(1), :up(1), :down(3), :up(3), :up(0)], ["Sun and Moon", "Sun and Drop"]),
    ([:down(0), :down(1), :down(2), :up(0), :up(1), :up(2)], []),
    ([:down(0), :down(1), :interrupt], []),
  )
  tab = open_toy()

  // A finger that had been left behind would spoil these two taps.
  make(tab, gestures + [:tap("Leaf"), :tap("Drop")])
  expect tab.texts(css(".entry .pair")) == pairs + ["Leaf and Drop"]
  expect Speaker.heard.size == pairs.size + 1 and tab.count(css("[aria-pressed=true]")) == 0
}

test "two fingers on one key aren't a pair" {
  tab = open_toy()
  touch(tab, 1, finger: 1)
  tab.finger_down(css(".piano-key.key-1"), 80.0, 110.0, finger: 2)
  tab.finger_up(finger: 1)
  tab.finger_up(finger: 2)
  expect Speaker.heard.is_empty() and tab.count(css(".entry")) == 0
}

test "a finger whose key was taken away isn't paired with a later one" {
  set_time_limit(120s)
  tab = open_piano(:school, [7, 0, 10, 3, 5])
  is_by_piano = each(true, false)
  make(tab, [:down(4)])
  if is_by_piano {
    tab.click(css("[role=tab]", showing: "Toy"))
    make(tab, [:up(4)])

    // The browser takes that for a tap on the key that's now under the finger.
    tab.press("escape")
  } else {
    make(tab, [:click("Final note"), :click(take_it_anyway), :up(4), :click("Start over")])
  }

  make(tab, [:tap("Sun"), :tap("Moon")])
  expect tab.texts(css(".entry .pair")) == ["Sun and Moon"]
}

test "pinching the keyboard to zoom in spends no pair" {
  tab = open_toy()
  make(tab, [:down(1), :down(2)])
  tab.finger_move(css(".piano-key.key-2"), 260.0, 90.0, finger: 3)
  make(tab, [:up(2), :up(1)])
  expect Speaker.heard.is_empty() and tab.count(css(".entry")) == 0
}
