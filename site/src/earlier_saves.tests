// Saves that earlier versions of the page wrote, all of which still have to open.
import test_tabs { css }
import ./helpers {
  Listener, fitting, line, open_guessed_toy, open_save, pencilled, piano_tab, stored_progress,
  stored_text,
}
import ./sound/speaker { Speaker }

with test_tabs, Speaker = Listener {}

const switch = "Show step counts"

// These were taken from the page as it was at 6695447, 5c795d5 and a1176ad, after one pair.
test "a save that an earlier version really wrote opens whole" {
  (entry_end, round_end) =
    each(("", ""), ("", `,"shows_steps":false`), (`,"other_numbers":[]`, `,"shows_steps":false`))
  text = `{"round":{"game":{"piano":"toy","wiring":[2,4,6,0],"line":[0,2,4,6],"entries":[{"pair":`
    + `{"first":0,"second":1}`
    + entry_end
    + `}],"stage":"listening"},"aids":[]`
    + round_end
    + `},"set_aside":[],"awards":[],"shows_steps":false}`
  tab = open_save(text)
  expect tab.texts(css(".entry")) == ["Sun and Moon no guess"] and tab.count(css(".toast")) == 0
  expect stored_text(tab) == text
}

// This is from before rounds had step counts of their own. The Tavern has had only its final note.
const one_switch_save = """
  \{"round": \{"game": \{"piano": "toy", "wiring": [4, 0, 6, 2], "line": [2, 0, 4, 6],
    "entries": [\{"pair": \{"first": 1, "second": 2}}], "stage": "listening"}, "aids": ["step_counts"]},
  "set_aside": [
    \{"game": \{"piano": "school", "wiring": [7, 0, 10, 3, 5], "line": [10, 3, 5, 7, 0],
      "entries": [\{"pair": \{"first": 0, "second": 1}, "guess": 5}], "stage": "listening"}, "aids": []},
    \{"game": \{"piano": "parlor", "wiring": [5, 9, 0, 7, 2, 4], "line": [0, 2, 4, 5, 7, 9],
      "entries": [\{"pair": \{"first": 0, "second": 1}}], "stage": "listening"}, "aids": ["step_counts"]},
    \{"game": \{"piano": "tavern", "wiring": [9, 14, 2, 7, 0, 12, 5], "line": [0, 2, 5, 7, 9, 12, 14],
      "entries": [], "stage": \{"turning": 0}}, "aids": ["hint"]}],
  "awards": [\{"piano": "toy", "medal": "in_tune"}, \{"piano": "grand", "medal": "by_ear"}],
  "shows_steps": true}
  """

test "in an earlier save, a waiting round has counts on only if it has shown one" {
  is_on = each(true, false)
  tab = open_save(one_switch_save.replace("true", "{is_on}"))
  for _ in 0..2 {
    expect tab.is_checked(switch) == is_on and line(tab) == "Moon Sun Leaf Drop"
    expect tab.texts(css(".entry"))
      == ["Moon and Leaf {if is_on { "6 steps" } else { "no guess" }}"]
    tab.click(piano_tab("School"))
    expect not tab.is_checked(switch) and line(tab) == "Heart Moon Leaf Drop Sun"
    expect tab.texts(css(".entry")) == ["Sun and Moon 5 steps?"]
    tab.click(piano_tab("Parlor"))
    expect tab.is_checked(switch) and tab.texts(css(".entry")) == ["Sun and Moon 4 steps"]
    tab.click(piano_tab("Tavern"))
    expect not tab.is_checked(switch) and tab.is_visible("The lowest string")
    tab.click(piano_tab("Chapel"))
    expect tab.is_checked(switch) == is_on and tab.count(css(".dot.won")) == 2
    tab.click(piano_tab("Toy"))
    tab.reload()
  }
}

test "in an earlier save, a waiting round that's taken up in a damaged one's place is still by ear" {
  tab = open_save("""
    \{"round": 3,
    "set_aside": [
      \{"game": \{"piano": "toy", "wiring": [4, 0, 6, 2], "line": [4, 0, 6, 2],
        "entries": [\{"pair": \{"first": 0, "second": 1}}], "stage": "listening"}, "aids": []}],
    "awards": [], "shows_steps": true}
    """)
  expect tab.texts(css(".entry")) == ["Sun and Moon no guess"]
}

// This is `open_guessed_toy`'s round, from when a guess was one number.
const one_number_save = """
  \{"round":\{"game":\{"piano":"toy","wiring":[4,0,6,2],"line":[0,2,4,6],
  "entries":[\{"pair":\{"first":0,"second":1},"guess":2}],"stage":"listening"},
  "aids":[],"shows_steps":false},"set_aside":[],"awards":[],"shows_steps":false}
  """

test "an earlier save's guess is counted, and its round is the one that today's page would save" {
  today = stored_progress(open_guessed_toy())
  tab = open_save(one_number_save, browser: "earlier")
  expect tab.texts(css(".entry")) == ["Sun and Moon 2 steps?"]
  expect fitting(tab) == "12" and tab.count(css(".toast")) == 0
  tab.click("Flip")
  expect stored_progress(tab) == today.after(:flip, 0)
}

test "a guess from when they had one number carries over, even if the save has to be mended" {
  tab = open_save(
    one_number_save.replace(`"set_aside":[]`, each(`"set_aside":[]`, `"set_aside":[3]`))
  )
  expect pencilled(tab) == ["2"]
  tab.click("Pencil in 4 steps")
  tab.reload()
  expect pencilled(tab) == ["2", "4"]
}
