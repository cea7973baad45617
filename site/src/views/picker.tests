import json
import test_tabs { BrowserTab, css, open_tab }
import ../helpers {
  Listener, line, medals_won, open_toy, peek, piano_tab, press_pair, save_key, stored_progress,
  stored_text, swap, take_it_anyway, tile, win_toy,
}
import ../rules/evidence { Pair }
import ../rules/game { wired }
import ../rules/progress { Progress }
import ../sound/speaker { Speaker }

with test_tabs, Speaker = Listener {}

test "each piano keeps its own round, through a reload" {
  tab = open_toy()
  press_pair(tab, "Moon", "Leaf")
  swap(tab, "Sun", "Drop")
  tab.click(piano_tab("Tavern"))
  expect tab.count(css(".piano-key")) == 7 and tab.count(css(".entry")) == 0
  expect tab.texts(css(".alive strong")) == ["5,040"]
  tab.reload()
  tab.click(piano_tab("Toy"))
  expect tab.texts(css(".entry")) == ["Moon and Leaf 6 steps"] and line(tab) == "Drop Moon Leaf Sun"
}

test "nothing that's half done follows the player to another piano" {
  tab = open_toy()
  tab.click(piano_tab("Grand"))
  tab.click("Hint")
  peek(tab)
  tab.click("Crown")
  tab.click(tile("Crown"))
  tab.click(piano_tab("Toy"))
  expect tab.is_visible("Press any two keys") and tab.is_visible("Peek")
  expect tab.count(css(".hinted")) == 0 and tab.has_text(css(".bench"), "Put the keys in order")
}

test "a win gives its medals, and leads to the next piano" {
  tab = open_toy()
  win_toy(tab)
  expect medals_won(tab) == ["In tune", "On par"]
  tab.click("Next piano")
  expect Speaker.play.calls.last()?.args.strikes.is_empty() == true
  tab.reload()
  expect tab.count(css(".piano-key")) == 5
  expect tab.name_of(css("[role=tab]:first-child .dots")) == "Medals: In tune, On par"
  expect tab.count(css(".dot.won")) == 2
}

test "a hint, a peek and a glance at the counts each cost what the medals say" {
  set_time_limit(120s)
  (control, expected) = each(
    ("Sun", "In tune, On par, By ear"),
    ("Hint", "In tune, By ear"),
    ("Peek", "In tune"),
    ("Show step counts", "In tune, On par"),
  )
  tab = open_toy(shows_steps: false)
  press_pair(tab, "Moon", "Leaf")
  if control == "Peek" { peek(tab) } else { tab.click(control) }
  tab.click(if control == "Peek" { "Hide" } else { control })
  win_toy(tab, is_by_ear: true)
  expect medals_won(tab).join(", ") == expected
}

test "asking for a hint when there's none to give costs nothing" {
  tab = open_toy()
  press_pair(tab, "Moon", "Leaf")
  press_pair(tab, "Sun", "Moon")
  tab.press("h")
  win_toy(tab)
  expect medals_won(tab) == ["In tune", "On par"]
}

test "a peek or a hint isn't carried into a new round, where it would be free" {
  tab = open_toy()
  peek(tab)
  tab.click("Hint")
  expect tab.count(css(".strip .disc")) == 24 and tab.count(css(".hinted")) == 2
  tab.click("Start over")
  expect tab.count(css(".strip .disc")) == 0 and tab.count(css(".hinted")) == 0
}

test "players aren't all dealt the same first round at a piano" {
  title = each("Toy", "School")
  var wirings = Set<Text>()
  for player in 0..4 {
    tab = open_tab("/", browser: "player {player}")
    tab.click(piano_tab(title))
    tab.click("Flip")
    wirings.add(json.encode(stored_progress(tab).round.game))
  }

  expect wirings.size > 2
}

test "starting over asks before it empties the notebook" {
  tab = open_toy()
  press_pair(tab, "Moon", "Leaf")
  tab.click("Start over")
  tab.click("Keep going")
  expect tab.count(css(".entry")) == 1
  tab.click("Start over")
  tab.click("Scramble")
  expect tab.count(css(".entry")) == 0 and tab.texts(css(".alive strong")) == ["24"]
}

test "starting over keeps the medals, and the rounds at the other pianos" {
  tab = open_toy()
  win_toy(tab)
  tab.click("Next piano")
  press_pair(tab, "Heart", "Sun")
  left = tab.texts(css(".entry"))
  tab.click(piano_tab("Parlor"))
  tab.click("Start over")
  tab.click(piano_tab("School"))
  expect left.size == 1 and tab.texts(css(".entry")) == left and tab.count(css(".dot.won")) == 2
}

test "two tabs play the same round, and neither is left with a stale hint or key" {
  first = open_toy()
  second = open_tab("/")
  first.click("Hint")
  first.click("Drop")
  press_pair(second, "Sun", "Moon")
  expect first.count(css(".hinted")) == 0
  press_pair(first, "Moon", "Leaf")
  expect second.texts(css(".entry")) == ["Sun and Moon 4 steps", "Moon and Leaf 6 steps"]
}

test "a question that's left open doesn't apply to another tab's new round" {
  first = open_toy()
  second = open_tab("/")
  first.click("Final note")
  second.click(piano_tab("School"))
  first.click(take_it_anyway)
  expect first.is_enabled("Heart") and Speaker.heard.is_empty()
}

// A tab that's frozen doesn't hear of what the others save.
test "a tab that missed another's new round catches up, and doesn't end or scramble it" {
  (first_steps, last_step, has_final_note): (List<Text>, Text, Bool) = each(
    ([], "Start over", false),
    (["Sun", "Moon", "Start over"], "Scramble", false),
    (["Final note"], take_it_anyway, false),
    (["Final note", take_it_anyway], "Play the tune", true),
  )
  tab = open_toy()
  for label in first_steps { tab.click(label) }
  var game = wired(:school, [7, 0, 10, 3, 5])
  game.press(Pair.of_keys(0, 1))
  if has_final_note { game.take_final_note() }
  saved = json.encode(Progress(game))
  tab.store(:local, save_key, saved, is_heard: false)
  sounds = Speaker.heard.size

  tab.click(last_step)
  expect stored_text(tab) == saved
  expect tab.texts(css(".entry .pair")) == ["Sun and Moon"] and tab.count(css(".piano-key")) == 5
  expect Speaker.heard.size == sounds
}

test "a damaged save gives a fresh round, and a full browser can still play" {
  tab = open_toy()
  tab.store(:local, save_key, "\{\"round\": 3}")
  tab.reload()
  tab.set_storage_full(true)
  press_pair(tab, "Moon", "Leaf")
  press_pair(tab, "Sun", "Leaf")
  expect tab.count(css(".entry")) == 2 and Speaker.heard.size == 2
}
