// Step-by-step input, for the tests in which it matters what's down at the same time.
import test_tabs { BrowserTab }

// Each names its control by its label, and a finger is known by the label of what it's on.
pub type Gesture =
  | click(Str)
  | tap(Str)
  | typed(Str)
  | mouse_down(Str)
  | mouse_to(Str)
  | mouse_up
  | touch(Str)
  | slide(Str, x: F64)
  | lift(Str)
  | interrupt

// Where a control is touched, from its top left corner. Even Hint is large enough for this.
const across = 30.0
const down = 15.0

pub fn make(tab: BrowserTab, gestures: [Gesture]) {
  for gesture in gestures {
    match gesture {
      :click(label) => tab.click(label)
      :tap(label) => tab.tap(label)
      :typed(key) => tab.press(key)
      :mouse_down(label) => {
        tab.hover(label)
        tab.pointer_down()
      }
      :mouse_to(label) => tab.point_at(label, across, down)
      :mouse_up => tab.pointer_up()
      :touch(label) => tab.finger_down(label, across, down, finger: finger_on(label))
      :slide(label, x) => tab.finger_move(label, x, down, finger: finger_on(label))
      :lift(label) => tab.finger_up(finger: finger_on(label))
      :interrupt => tab.cancel_touch()
    }
  }
}

fn finger_on(label: Str) -> Int {
  labels: List<Text> = ["Sun", "Moon", "Leaf", "Drop", "Heart", "Hint"]
  1 + (labels.find(label) else panic("only the School's keys and Hint are touched"))
}
