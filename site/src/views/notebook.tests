import test_tabs { BrowserTab, css, role }
import ../helpers {
  Listener, fitting, hint, marked, open_guessed, open_piano, open_school_by_ear, open_toy, peek,
  pencil_in, press_pair, swap, take_final_note_anyway, take_it_anyway,
}
import ../rules/evidence { all_pairs }
import ../rules/scale { Arrangement }
import ../sound/speaker { Speaker }

with test_tabs, Speaker = Listener {}

fn alive(tab: BrowserTab) -> Text { tab.texts(css(".alive")).join("") }

test "the notebook counts down to two mirror images, and no pair takes it further" {
  tab = open_toy()
  expect alive(tab) == "24 arrangements are possible They come in 12 mirror pairs."
  expect tab.is_visible("and 9 more")
  press_pair(tab, "Moon", "Leaf")
  expect alive(tab) == "4 arrangements are possible They come in 2 mirror pairs."
  press_pair(tab, "Sun", "Moon")
  press_pair(tab, "Sun", "Drop")
  expect alive(tab) == "2 arrangements are possible Each is the other's mirror image."
}

test "each pair is listed once, and can be heard again for free" {
  tab = open_toy()
  press_pair(tab, "Leaf", "Moon")
  press_pair(tab, "Sun", "Drop")
  tab.click(css(".entry", showing: "Moon and Leaf"))
  expect tab.texts(css(".entry")) == ["Moon and Leaf 6 steps", "Sun and Drop 2 steps"]
  expect tab.texts(css(".notebook .heading > *")) == ["2 pairs heard", "Par is 4"]
    and Speaker.heard[2] == [55, 61, 55, 61]
  expect tab.has_text(css(".desk h2"), "Moon and Leaf")

  swap(tab, "Sun", "Moon")
  expect tab.attribute(css("li:first-child .verdict svg"), "aria-label") == "Your line has 4"
  swap(tab, "Leaf", "Drop")
  expect tab.count(css(".verdict.agrees")) == 2
}

test "by ear, the notebook's pairs have only the player's guesses" {
  tab = open_toy(shows_steps: false)
  press_pair(tab, "Leaf", "Moon")
  press_pair(tab, "Sun", "Drop")
  tab.click("Pencil in 4 steps")
  expect tab.texts(css(".entry")) == ["Moon and Leaf no guess", "Sun and Drop 4 steps?"]
}

// Sun and Moon are 2, 4 and 6 steps apart on these, which leaves 12, 8 and 4 arrangements.
const three_toys: List<Arrangement> = [[2, 4, 0, 6], [4, 0, 6, 2], [0, 6, 2, 4]]

fn after_one_pair_by_ear(at: Int) -> BrowserTab {
  tab = open_piano(:toy, three_toys[at], shows_steps: false, browser: "toy {at}")
  press_pair(tab, "Sun", "Moon")
  tab
}

test "by ear, the page reads alike whatever the first pair's interval is" {
  set_time_limit(120s)
  tabs = [0, 1, 2].map(at => after_one_pair_by_ear(at))
  for label in ["Hear it again", "Final note", take_it_anyway] {
    pages = tabs.map(tab => {
      tab.click(label)
      (tab.screen(), tab.count(css(".face-down")))
    })

    expect pages[0] == pages[1] and pages[0] == pages[2]
  }
}

test "by ear, a peek shows the count while it's open, and so do the step counts" {
  (at, count) = each((0, 12), (1, 8), (2, 4))
  (show, hide) = each(("Peek", "Hide"), ("Show step counts", "Show step counts"))
  tab = after_one_pair_by_ear(at)
  if show == "Peek" { peek(tab) } else { tab.click(show) }
  expect alive(tab) == "{count} arrangements are possible They come in {count / 2} mirror pairs."
  tab.click("Final note")
  expect tab.has_text(role(:dialog), "{count} arrangements are still possible")
  tab.click("Keep listening")
  tab.click(hide)
  expect alive(tab) == "" and fitting(tab) == "24"
  tab.click("Final note")
  expect tab.has_text(role(:dialog), "Another pair could still tell you more")
}

test "by ear, the true count of arrangements comes once the round is over" {
  tab = after_one_pair_by_ear(1)
  take_final_note_anyway(tab)
  expect alive(tab) == "" and fitting(tab) == "24"
  tab.click("Play the tune")
  expect alive(tab) == "2 arrangements are possible The final note ruled out the mirror."
}

test "by ear, the page still says when no other pair can tell more" {
  tab = after_one_pair_by_ear(2)
  expect hint(tab) == ""
  press_pair(tab, "Sun", "Leaf")
  expect hint(tab) == "No other pair can tell you more."
}

test "peeking shows each arrangement beside its mirror image" {
  tab = open_toy()
  press_pair(tab, "Moon", "Leaf")
  press_pair(tab, "Sun", "Moon")
  expect tab.count(css(".strip .disc")) == 0
  peek(tab)
  expect tab.count(css(".strip .disc")) == 8
  expect tab.name_of(css(".strip:first-child")) == "Leaf, Sun, Drop, Moon"
  expect tab.name_of(css(".strip:last-child")) == "Moon, Drop, Sun, Leaf"
  tab.click("Hide")
  expect tab.count(css(".strip .disc")) == 0
}

test "a hint marks two keys, and goes once something new is heard" {
  tab = open_toy()
  tab.click("Hint")
  expect hint(tab) == "Try Sun and Moon." and tab.texts(css(".hinted")) == ["Sun", "Moon"]
  press_pair(tab, "Moon", "Leaf")
  expect hint(tab) == "" and tab.count(css(".hinted")) == 0
}

test "a hint skips a pair that's known without having been heard" {
  // With Leaf and Drop at the ends, Sun and Moon can only be neighbors.
  tab = open_piano(:toy, [2, 4, 6, 0])
  press_pair(tab, "Leaf", "Drop")
  tab.click("Hint")
  expect hint(tab) == "Try Sun and Leaf."
  press_pair(tab, "Sun", "Leaf")
  expect tab.is_disabled("Hint") and hint(tab) == "No other pair can tell you more."
}

test "Hint stays on beyond par, for as long as a pair could tell more" {
  tab = open_school_by_ear()
  press_pair(tab, "Moon", "Drop")
  press_pair(tab, "Sun", "Heart")
  press_pair(tab, "Sun", "Leaf")
  press_pair(tab, "Leaf", "Heart")
  press_pair(tab, "Moon", "Leaf")
  expect tab.texts(css(".notebook .heading > *")) == ["5 pairs heard", "Par is 4"]
  expect tab.is_enabled("Hint")
  tab.click("Hint")
  expect hint(tab) == "Try Sun and Moon."
  press_pair(tab, "Sun", "Moon")
  expect tab.is_disabled("Hint")
}

test "following the hints narrows the largest notebook to two, within par" {
  tab = open_piano(:chapel, [9, 2, 12, 5, 0, 10, 3, 7])
  expect alive(tab) == "40,320 arrangements are possible They come in 20,160 mirror pairs."
  for _ in 0..7 {
    if tab.is_disabled("Hint") { break }
    tab.click("Hint")
    for name in tab.texts(css(".hinted")) { tab.click(name) }
  }

  expect tab.texts(css(".alive strong")) == ["2"]
}

fn is_in_view(tab: BrowserTab, target: Str) -> Bool {
  box = tab.bounding_box(target)
  top = box.y - tab.bounding_box(css(".room")).y
  top >= 0.0 and top + box.height <= 800.0
}

test "with all the Grand's pairs guessed, one slip is marked, and Hint and the clash stay in view" {
  set_time_limit(120s)
  wiring: Arrangement = [3, 7, 0, 5, 1, 6, 2, 4]
  tab = open_guessed(:grand, wiring, all_pairs(8)[..27], pair => [pair.gap_in(wiring)])
  tab.resize(1280, 800)
  press_pair(tab, "Fish", "Crown")
  pencil_in(tab, [2])
  expect tab.is_visible("28 pairs heard") and fitting(tab) == "2"
  pencil_in(tab, [2, 3])
  expect marked(tab) == ["Fish and Crown"]
  for target in [
    "Hint", css(".fitting"), css(".notebook .clash"), css(".desk .clash"), css(".entry .mark"),
  ] {
    expect is_in_view(tab, target)
  }

  tab.click("Show step counts")
  expect is_in_view(tab, "Hint") and is_in_view(tab, css(".alive"))
}
