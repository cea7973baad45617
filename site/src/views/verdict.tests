import test_tabs { BrowserTab, css, role, wait }
import ../helpers {
  Listener, arrange, finish_anyway, open_toy, press_pair, solve_upside_down, win_toy,
}
import ../rules/scale { Arrangement }
import ../sound/speaker { Speaker }

with test_tabs, Speaker = Listener {}

// Hot Cross Buns, with its three notes given from the highest as it's written.
fn buns(e: Int, d: Int, c: Int) -> List<Int> { [e, d, c, e, d, c, c, c, c, c, d, d, d, d, e, d, c] }

// The Toy's wiring, but with Leaf and Drop in each other's places.
const wrong_line: Arrangement = [4, 0, 2, 6]

test "the right line plays the tune, a key at a time, and then names it" {
  tab = open_toy()
  win_toy(tab)
  expect Speaker.heard.last() == buns(64, 62, 60) and tab.is_visible("Listen…")
  expect tab.texts(css(".piano-key.down")) == ["Sun"]
  wait(500ms)
  expect tab.texts(css(".piano-key.down")) == ["Drop"] and tab.count(css(".to-come")) == 15
  wait(7s)
  expect tab.is_visible("Bravo! Every key is home") and tab.is_visible("That was Hot Cross Buns.")
  expect tab.is_visible(role(:img, "The tune has 17 notes, with 0 wrong."))
  expect tab.count(css(".belongs")) == 0 and not tab.is_visible("Hear it as written")
}

test "a line that's left the wrong way round plays the tune upside down" {
  tab = open_toy()
  solve_upside_down(tab)
  for label in ["Final note", "Play the tune"] { tab.click(label) }
  expect Speaker.heard.last() == buns(62, 64, 66)
  tab.click("Stop")
  expect tab.is_visible("Upside down!") and not tab.is_visible("Flip")
  tab.click("Hear it as written")
  expect Speaker.heard.last() == buns(64, 62, 60)
}

test "a wrong line plays wrong notes, and shows where its keys belong" {
  tab = open_toy()
  arrange(tab, wrong_line, by_mouse: true)
  finish_anyway(tab)
  expect Speaker.heard.last() == buns(64, 66, 60)
  tab.click("Stop")
  expect tab.is_visible("2 keys are on the wrong strings")
  expect tab.texts(css(".tile:has(.belongs)")) == ["Leaf is 6", "Drop is 2"]
  expect tab.is_visible(role(:img, "The tune has 17 notes, with 7 wrong."))

  // Leaf, which is key 2, plays the seven middle notes, and Drop is never pressed.
  expect [0, 1, 2, 3].map(key => tab.count(css(".sounded.key-{key}"))) == [3, 7, 7, 0]

  // The second note sounded above the first, and was written below it.
  bars = tab.bounding_boxes(css(".sounded"))
  written = tab.bounding_boxes(css(".written"))[0]
  expect bars[1].y < bars[0].y < written.y < bars[2].y and written.x == bars[1].x
  expect bars[2].width.is_near(2.0 * bars[0].width, 1.0)
}

fn wire_tops(tab: BrowserTab) -> List<Text> {
  [0, 1, 2, 3].map(key => tab.attribute(css("g.key-{key} .pin"), "d") else "")
}

test "the wires show the true wiring only once the round is over" {
  tab = open_toy()
  [at_0, at_2, at_4, at_6] = wire_tops(tab) else panic("there are four wires")
  expect at_0 == "M 64 0 v 5" and at_6.starts_with("M 73")
  arrange(tab, wrong_line, by_mouse: true)
  finish_anyway(tab)
  expect wire_tops(tab) == [at_4, at_0, at_6, at_2]
}

test "once the round is over a key plays alone, and cuts the tune short" {
  tab = open_toy()
  win_toy(tab)
  tab.click("Leaf")
  expect Speaker.heard.last() == [66] and not tab.is_visible("Listen…")
  wait(2s)
  expect tab.count(css(".piano-key.down")) == 0
}

test "a lost round shows the true counts, plays the same mistakes again, and leads nowhere" {
  tab = open_toy(shows_steps: false)
  press_pair(tab, "Moon", "Leaf")
  tab.click("Pencil in 2 steps")
  arrange(tab, wrong_line, by_mouse: true)
  finish_anyway(tab)
  tab.click("Stop")
  expect tab.texts(css(".entry")) == ["Moon and Leaf 6 steps"]
  expect tab.name_of(css("li:first-child .strip:first-child")) == "Moon, Sun, Drop, Leaf"
  expect tab.count(css(".medal.won")) == 0 and not tab.is_visible("Next piano")
  tab.click("Play it again")
  expect Speaker.heard.size == 4 and Speaker.heard.last() == buns(64, 66, 60)
}

test "scrambling again asks nothing, and deals a wiring at random" {
  tab = open_toy()
  var wirings = Set<List<Text>>()
  for _ in 0..4 {
    finish_anyway(tab)
    wirings.add(wire_tops(tab))
    tab.click("Scramble again")
    expect tab.is_visible("Press any two keys")
  }

  expect wirings.size > 2
}
