import test_tabs { BrowserTab, css }
import ../helpers { Listener, open_piano, open_toy, press_pair }
import ../sound/speaker { Speaker }

with test_tabs, Speaker = Listener {}

fn pencilled(tab: BrowserTab) -> List<Text> { tab.texts(css(".guesses [aria-pressed=true]")) }

test "each of the piano's gaps can be tried once a pair is heard, and that changes nothing" {
  tab = open_piano(:school, [7, 0, 10, 3, 5], shows_steps: false)
  expect tab.count(css(".tries button")) == 0
  press_pair(tab, "Sun", "Moon")
  expect tab.count(css(".tries button")) == 6
  before = (tab.screen(), tab.stored(:local, "scrambled-piano"))
  for steps in [2, 3, 4, 5, 7, 10] {
    tab.click("Try {steps} steps")
    expect Speaker.heard.last() == [55, 55 + steps, 55, 55 + steps]
    expect (tab.screen(), tab.stored(:local, "scrambled-piano")) == before
  }
}

type Way = touch | keyboard

fn operate(tab: BrowserTab, way: Way, label: Str) {
  match way {
    :touch => tab.tap(label)
    :keyboard => tab.press_in(label, "space")
  }
}

test "trying sounds and pencilling is silent, by touch and by keyboard" {
  way = each(Way.all)
  tab = open_toy(shows_steps: false)
  press_pair(tab, "Sun", "Moon")
  operate(tab, way, "Try 6 steps")
  expect pencilled(tab).is_empty()
  operate(tab, way, "Pencil in 2 steps")
  expect pencilled(tab) == ["2"]
  expect Speaker.heard == [[55, 59, 55, 59], [55, 61, 55, 61]]
}
