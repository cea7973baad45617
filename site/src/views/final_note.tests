import test_tabs { css, role }
import ../helpers {
  Listener, line, open_piano, open_toy, press_pair, solve_upside_down, swap, tile,
}
import ../sound/speaker { Speaker }

with test_tabs, Speaker = Listener {}

test "the final note sounds one key at its true pitch, and rules out the mirror" {
  tab = open_toy()
  solve_upside_down(tab)
  expect line(tab) == "Leaf Sun Drop Moon" and tab.has_text(css(".bench"), "Everything fits")
  tab.click("Final note")
  expect Speaker.heard.last() == [66] and tab.texts(css(".piano-key.down")) == ["Leaf"]
  expect tab.texts(css(".desk p")) == ["That's step 6, and your line has it at step 0."]
  expect tab.texts(css(".alive"))
    == ["1 arrangement is possible The final note ruled out the mirror."]
  expect tab.is_focused("Flip")
  expect tab.count(css(".strip .disc")) == 0
  tab.click("Peek")
  expect tab.count(css(".strip .disc")) == 8
  expect tab.name_of(css(".strip.ruled-out")) == "Ruled out: Leaf, Sun, Drop, Moon"
  tab.click("Flip")
  expect tab.texts(css(".desk p")) == ["That's step 6, and your line has it at step 6."]
}

test "after it there are no more pairs, swaps, hints or notes, even after a reload" {
  tab = open_toy()
  solve_upside_down(tab)
  tab.click("Drop")
  tab.click(tile("Drop"))
  tab.click("Final note")
  expect tab.count(css("[aria-pressed=true]:is(.tile, .piano-key)")) == 0
  tab.reload()
  expect tab.is_disabled("Sun") and tab.is_disabled(tile("Sun"))
  expect not tab.is_visible("Final note") and not tab.is_visible("Hint")
  tab.click("Flip")
  tab.click("Hear it again")
  expect Speaker.heard.last() == [66]
}

test "by ear, the note can be compared with the two ends" {
  tab = open_piano(:school, [10, 0, 7, 3, 5], shows_steps: false)
  tab.click("Final note")
  tab.click("Take it anyway")
  tab.click("The lowest string")
  tab.click("The highest string")
  expect Speaker.heard == [[79], [69], [79]]
  expect tab.has_text(css(".desk"), "the low end") and not tab.has_text(css(".desk"), "step")
  tab.click("Flip")
  expect tab.has_text(css(".desk"), "the high end")
}

test "taking it too early asks first, and says why" {
  tab = open_toy()
  press_pair(tab, "Moon", "Leaf")
  tab.click("Final note")
  expect tab.has_text(role(:dialog), "4 arrangements are still possible")
  tab.click("Keep listening")
  press_pair(tab, "Sun", "Moon")
  swap(tab, "Moon", "Leaf")
  tab.click("Final note")
  expect tab.has_text(role(:dialog), "Your line isn't matched to 1 pair in the notebook.")
  tab.press("escape")
  expect Speaker.heard.size == 2 and tab.is_enabled("Sun")
}

test "by ear, it asks first until every pair has a guess that the line agrees with" {
  tab = open_toy(shows_steps: false)
  solve_upside_down(tab)
  tab.click("Pencil in 4 steps")
  tab.click("Final note")
  expect tab.has_text(role(:dialog), "Your line isn't matched to 1 pair in the notebook.")
  tab.click("Keep listening")
  tab.click(css(".entry", showing: "Moon and Leaf"))
  tab.click("Pencil in 6 steps")
  tab.click("Final note")
  expect not tab.is_visible(role(:dialog)) and Speaker.heard.last() == [66]
}

test "a double click doesn't also press the button that takes its place" {
  tab = open_toy()
  solve_upside_down(tab)
  tab.double_click("Final note")
  expect tab.is_visible("Flip")
  tab.double_click("Play the tune")
  expect tab.is_visible("Listen…")
}
