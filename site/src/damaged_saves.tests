// Opening a save of which some part can't be read.
import test_tabs { BrowserTab, css, open_tab, role, wait }
import ./helpers { Listener, open_save, piano_tab, press_pair }
import ./sound/speaker { Speaker }

with test_tabs, Speaker = Listener {}

const save_key = "scrambled-piano"
const aside_key = "scrambled-piano.unread"

const round_was_lost = "A round was lost, because its save was damaged. Its piano starts over."
const save_was_lost = "Your save couldn't be read, so the page has begun afresh."

fn messages(tab: BrowserTab) -> List<Text> {
  [round_was_lost, save_was_lost].filter(text => tab.is_visible(text)).map(text => "{text}")
}

// Sun and Moon have been heard, with step counts on.
fn saved_round(piano: Str, wiring: List<Int>) -> Text {
  game = `"piano": "PIANO", "wiring": WIRING, "line": WIRING, "entries": [{"pair": PAIR}]`
    .replace("PIANO", piano)
    .replace("WIRING", "{wiring}")
    .replace("PAIR", `{"first": 0, "second": 1}`)
  "\{\"game\": \{{game}}, \"aids\": [\"step_counts\"]}"
}

fn save_of(in_hand: Str, waiting: [Text], awards: [Text]) -> Text {
  `{"round": IN_HAND, "set_aside": [WAITING], "awards": [AWARDS], "shows_steps": true}`
    .replace("IN_HAND", in_hand)
    .replace("WAITING", waiting.join(", "))
    .replace("AWARDS", awards.join(", "))
}

const toy = saved_round("toy", [4, 0, 6, 2])
const damaged_school = saved_round("school", [0, 0, 3, 5, 7])
const toy_medal = `{"piano": "toy", "medal": "in_tune"}`

test "a damaged round is dropped, and the medals and the other rounds are kept" {
  (text, keys) = each(
    (save_of(toy, [damaged_school], [toy_medal]), 4),
    (save_of(damaged_school, [toy], [toy_medal]), 5),
  )
  tab = open_save(text)
  expect tab.count(css(".piano-key")) == keys and messages(tab) == [round_was_lost]
  expect tab.name_of(css("[role=tab]:first-child .dots")) == "Medals: In tune"
  tab.click(piano_tab("Toy"))
  expect tab.texts(css(".entry")) == ["Sun and Moon 4 steps"]
  tab.click(piano_tab("School"))
  expect tab.count(css(".entry")) == 0 and tab.texts(css(".alive strong")) == ["120"]
  expect tab.stored(:local, aside_key) == text
}

test "a save that can't be read at all gives a new Toy round, and the page says so" {
  text = each("oops", "[]", `{"round": 3}`, save_of(toy, [], [toy_medal]).first_bytes(90))
  tab = open_save(text)
  expect tab.count(css(".piano-key")) == 4 and tab.count(css(".entry, .dot.won")) == 0
  expect messages(tab) == [save_was_lost] and tab.stored(:local, aside_key) == text
}

test "a first visit has no such message, and nor has a sound save" {
  expect messages(open_tab("/")).is_empty()
  tab = open_save(save_of(toy, [], [toy_medal]), browser: "other")
  expect messages(tab).is_empty() and tab.stored(:local, aside_key) is none
}

test "the message stays until it's dismissed, or the page is reloaded" {
  tab = open_save(each("oops", save_of(toy, [damaged_school], [toy_medal])))
  if each(true, false) {
    press_pair(tab, "Moon", "Leaf")
    tab.click(piano_tab("School"))
    wait(1h)
    expect messages(tab).size == 1
    tab.click(role(:button, "Dismiss"))
    wait(1s)
  } else {
    expect messages(tab).size == 1
    tab.reload()
  }

  expect messages(tab).is_empty()
}
