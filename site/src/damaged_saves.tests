// What becomes of a save of which some part can't be read.
import json
import test_tabs { BrowserTab, css, open_tab, role, wait }
import ./helpers {
  Listener, open_guessed_toy, open_save, open_toy, peek, pencilled, piano_tab, press_pair, save_key,
  stored_progress, stored_text,
}
import ./rules/evidence { Pair }
import ./rules/game { wired }
import ./rules/progress { Move, Progress }
import ./sound/speaker { Speaker }

with test_tabs, Speaker = Listener {}

const aside_key = "{save_key}.unread"

const round_was_lost = "A round was lost, because its save was damaged. Its piano starts over."

const rounds_were_lost =
  "2 rounds were lost, because their save was damaged. Their pianos start over."

const medals_were_lost = "Some medals were lost, because their save was damaged."
const save_was_lost = "Your save couldn't be read, so the page has begun afresh."

fn messages(tab: BrowserTab) -> List<Text> {
  all: List<Text> = [round_was_lost, rounds_were_lost, medals_were_lost, save_was_lost]
  all.filter(text => tab.is_visible(text))
}

// Sun and Moon have been heard, with step counts on.
fn saved_round(piano: Str, wiring: List<Int>) -> Text {
  game = `"piano": "PIANO", "wiring": WIRING, "line": WIRING, "entries": [{"pair": PAIR}]`
    .replace("PIANO", piano)
    .replace("WIRING", "{wiring}")
    .replace("PAIR", `{"first": 0, "second": 1}`)
  "\{\"game\": \{{game}, \"stage\": \"listening\"}, \"aids\": [\"step_counts\"]}"
}

fn save_of(in_hand: Str, waiting: [Text], awards: [Text]) -> Text {
  `{"round": IN_HAND, "set_aside": [WAITING], "awards": [AWARDS], "shows_steps": true}`
    .replace("IN_HAND", in_hand)
    .replace("WAITING", waiting.join(", "))
    .replace("AWARDS", awards.join(", "))
}

const toy = saved_round("toy", [4, 0, 6, 2])
const damaged_school = saved_round("school", [0, 0, 3, 5, 7])
const toy_medal = `{"piano": "toy", "medal": "in_tune"}`

test "a damaged round is dropped, and the medals and the other rounds are kept" {
  (text, keys) = each(
    (save_of(toy, [damaged_school], [toy_medal]), 4),
    (save_of(damaged_school, [toy], [toy_medal]), 5),
  )
  tab = open_save(text)
  expect tab.count(css(".piano-key")) == keys and messages(tab) == [round_was_lost]
  expect tab.name_of(css("[role=tab]:first-child .dots")) == "Medals: In tune"
  tab.click(piano_tab("Toy"))
  expect tab.texts(css(".entry")) == ["Sun and Moon 4 steps"]
  tab.click(piano_tab("School"))
  expect tab.count(css(".entry")) == 0 and tab.texts(css(".alive strong")) == ["120"]
  expect tab.stored(:local, aside_key) == text
}

test "a save that can't be read at all gives a new Toy round, and the page says so" {
  text = each("oops", "[]", `{"round": 3}`, save_of(toy, [], [toy_medal]).first_bytes(90))
  tab = open_save(text)
  expect tab.count(css(".piano-key")) == 4 and tab.count(css(".entry, .dot.won")) == 0
  expect messages(tab) == [save_was_lost] and tab.stored(:local, aside_key) == text
}

test "neither a first visit nor a sound save brings a message about damage" {
  expect messages(open_tab("/")).is_empty()
  tab = open_save(save_of(toy, [], [toy_medal]), browser: "other")
  expect messages(tab).is_empty() and tab.stored(:local, aside_key) is none
}

test "the message about a damaged save stays until it's dismissed, or the page is reloaded" {
  tab = open_save(each("oops", save_of(toy, [damaged_school], [toy_medal])))
  if each(true, false) {
    press_pair(tab, "Moon", "Leaf")
    tab.click(piano_tab("School"))
    wait(1h)
    expect messages(tab).size == 1
    tab.click(role(:button, "Dismiss"))
    wait(1s)
  } else {
    expect messages(tab).size == 1
    tab.reload()
  }

  expect messages(tab).is_empty()
}

const titles: List<Text> = ["Toy", "School", "Parlor"]

const pairs_heard: List<Text> = [
  "Sun and Moon 4 steps",
  "Sun and Moon 7 steps",
  "Sun and Moon 5 steps",
]

const rounds: List<Text> = [
  toy,
  saved_round("school", [7, 0, 10, 3, 5]),
  saved_round("parlor", [4, 9, 0, 7, 2, 5]),
]

const medals: List<Text> = [toy_medal, `{"piano": "grand", "medal": "by_ear"}`]

// Every kind of part that a round has is spoiled in turn, and so is the whole of it.
fn spoiled(round: Str) -> List<Text> {
  edits = [
    (`"game"`, `"gam"`),
    (`"piano": "`, `"piano": "harp`),
    (`"wiring": [`, `"wiring": [0, `),
    (`"line"`, `"line": 7, "was"`),
    (`"second": 1`, `"second": 8`),
    (`"listening"`, `{"turning": 9}`),
    (`"step_counts"`, `"luck"`),
    (`"aids"`, `"shows_steps": 1, "aids"`),
  ]
  edits.map(((was, now)) => round.replace(was, now)) + ["3", "null"]
}

// Which of `rounds` the page still has.
fn rounds_kept(tab: BrowserTab) -> List<Bool> {
  [0, 1, 2].map(at => {
    tab.click(piano_tab(titles[at]))
    entries = tab.texts(css(".entry"))
    expect entries.is_empty() or entries == [pairs_heard[at]]
    not entries.is_empty()
  })
}

test "whatever is wrong with a saved round, only that round is lost" {
  set_time_limit(120s)
  lost = each(0..3)
  for at, damaged in spoiled(rounds[lost]) {
    var parts = copy rounds
    parts[lost] = damaged
    tab = open_save(save_of(parts[1], [parts[0], parts[2]], medals), browser: "player {at}")
    expect messages(tab) == [round_was_lost]
    tab.reload()
    expect tab.count(css(".dot.won")) == 2 and tab.is_checked("Show step counts")
    expect rounds_kept(tab) == [0, 1, 2].map(piano => piano != lost)
    tab.close()
  }
}

test "whichever part of a save is damaged, each medal and round that can be read is kept" {
  sound = save_of(rounds[0], rounds[1..], medals)
  (was, now, medal_count, kept, said): (Text, Text, Int, List<Bool>, List<Text>) = each(
    (`"in_tune"`, `"gold"`, 1, [true, true, true], [medals_were_lost]),
    (`"awards"`, `"awards": 3, "was"`, 0, [true, true, true], [medals_were_lost]),
    (`"set_aside"`, `"set_aside": 3, "was"`, 2, [true, false, false], [round_was_lost]),
    (`"round"`, `"was"`, 2, [false, true, true], [round_was_lost]),
    (`7, `, `1, `, 2, [true, false, false], [rounds_were_lost]),
    (`true`, `"yes"`, 2, [true, true, true], []),
  )
  tab = open_save(sound.replace(was, now))
  expect messages(tab) == said and tab.count(css(".dot.won")) == medal_count
  if not tab.is_checked("Show step counts") { tab.click("Show step counts") }
  expect rounds_kept(tab) == kept
}

test "a tab that's already open doesn't save over the medals and rounds that can be read" {
  tab = open_save(save_of(toy, [], []))
  text = save_of(rounds[2], [toy, damaged_school], medals)
  peek(tab)
  tab.store(:local, save_key, text, is_heard: each(true, false))
  tab.click("Flip")
  expect messages(tab) == [round_was_lost] and tab.stored(:local, aside_key) == text
  expect tab.count(css(".piano-key")) == 6 and tab.count(css(".strip .disc")) == 0
  tab.reload()
  expect tab.count(css(".dot.won")) == 2 and rounds_kept(tab) == [true, false, true]
}

test "a tab that's already open has its own copy of what was damaged, and loses nothing" {
  sound = save_of(rounds[0], rounds[1..], medals)
  tab = open_save(sound)
  (was, now) = each(("[4, 0, 6, 2]", "[4]"), ("[7, 0, 10", "[0, 0, 10"), ("in_tune", "gold"))
  tab.store(:local, save_key, sound.replace(was, now))
  tab.click("Flip")
  expect messages(tab).is_empty()
  tab.reload()
  expect tab.count(css(".dot.won")) == 2 and rounds_kept(tab) == [true, true, true]
}

test "mending a save doesn't bring back a round that another tab has finished and left" {
  tab = open_save(save_of(toy, [], []))
  tab.store(:local, save_key, save_of(rounds[2], [damaged_school], medals), is_heard: false)
  tab.click("Flip")
  expect rounds_kept(tab) == [false, false, true]
}

test "an open tab keeps its round when the save is damaged, and saves it again" {
  tab = open_toy()
  press_pair(tab, "Moon", "Leaf")
  tab.store(:local, save_key, "\{\"round\": 3}", is_heard: each(true, false))
  press_pair(tab, "Sun", "Moon")
  tab.reload()
  expect tab.texts(css(".entry")) == ["Moon and Leaf 6 steps", "Sun and Moon 4 steps"]
}

test "a damaged save gives a fresh round, and a full browser can still play" {
  tab = open_toy()
  tab.store(:local, save_key, "\{\"round\": 3}")
  tab.reload()
  tab.set_storage_full(true)
  press_pair(tab, "Moon", "Leaf")
  press_pair(tab, "Sun", "Leaf")
  expect tab.count(css(".entry")) == 2 and Speaker.heard.size == 2
}

test "mending a save keeps every number of a guess" {
  tab = open_guessed_toy()
  tab.click("Pencil in 4 steps")
  text = stored_text(tab)
  mended = open_save(text.replace(`"set_aside":[]`, `"set_aside":[3]`), browser: "other")
  expect mended.has_text(css(".toast"), "A round was lost") and pencilled(mended) == ["2", "4"]
}

test "when nothing can be saved, play goes on from what was salvaged, and never goes back to it" {
  text = save_of(toy, [damaged_school], medals)
  tab = open_tab("/")
  tab.store(:local, save_key, text)
  tab.set_storage_full(true)
  tab.reload()
  press_pair(tab, "Moon", "Leaf")
  for label in ["Final note", "Flip"] { tab.click(label) }
  expect tab.count(css(".entry")) == 2 and not tab.is_visible("Final note")
  expect tab.count(css(".dot.won")) == 2 and messages(tab) == [round_was_lost]
  expect stored_text(tab) == text
}

// The Toy's three medals have been won. The Parlor waits with a pair heard and guessed, and the
// School is in hand, with a pair heard and a peek.
fn played() -> Progress {
  pair = Pair.of_keys(0, 1)
  moves: List<Move> = [
    :swap(pair),
    :take_final_note,
    :finish,
    :sit_at(:parlor),
    :press(pair),
    :pencil_in(pair, [2, 4]),
    :sit_at(:school),
    :press(pair),
    :peek,
  ]
  var progress = Progress(wired(:toy, [2, 0, 4, 6]))
  for move in moves { progress = progress.after(move, 0) }
  progress
}

// The School's round comes first in the save, so it's the one whose name is changed.
fn open_renamed(was: Str, now: Str) -> BrowserTab {
  (before, some(after)) = json.encode(played()).cut_text("\"{was}\"") else panic("{was} is saved")
  open_save("{before}\"{now}\"{after}")
}

test "a save that lacks its medals says so, and keeps both rounds" {
  tab = open_renamed("awards", "awardr")
  expect messages(tab) == [medals_were_lost] and tab.count(css(".dot.won")) == 0
  expect stored_progress(tab).rounds() == played().rounds()
}

test "a save that lacks its waiting rounds says so, and keeps the rest" {
  tab = open_renamed("set_aside", "set_asidf")
  expect messages(tab) == [round_was_lost] and tab.count(css(".dot.won")) == 3
  expect stored_progress(tab).rounds() == [played().round]
}

test "a round that lacks its pairs, its stage or its help is dealt anew, and the page says so" {
  (was, now) = each(("entries", "entrier"), ("stage", "stagf"), ("aids", "aidr"))
  tab = open_renamed(was, now)
  expect messages(tab) == [round_was_lost] and tab.count(css(".dot.won")) == 3
  expect tab.count(css(".piano-key")) == 5 and tab.count(css(".entry")) == 0
  expect stored_progress(tab).round.aids.is_empty()
    and stored_progress(tab).set_aside == played().set_aside
}

// A good save can lack these, so README.md gives them as the limit of what's noticed.
const optional_names: List<Text> = ["guess", "other_numbers", "shows_steps"]

// This finds the names in a real save, so it covers a field that's added later.
test "whichever name in a save is damaged or has lost its value, the page says what it lost" {
  set_time_limit(120s)
  damage = each(`x":`, `":null,"was":`)
  sound = played()
  pieces = json.encode(sound).split_text(`":`).map(piece => "{piece}")
  for at in 1..pieces.size {
    (before, after) = (pieces[..at].join(`":`), pieces[at..].join(`":`))
    if optional_names.any(name => before.ends_with("\"{name}")) { continue }
    tab = open_save(before + damage + after, browser: "player {at}")
    is_in_medals = before.contains(`"awards`)
    expect messages(tab) == [if is_in_medals { medals_were_lost } else { round_was_lost }]

    kept = stored_progress(tab)
    expect sound.rounds().count(round => kept.rounds().has(round))
      == if is_in_medals { 2 } else { 1 }
    expect kept.awards.size
      == if before.ends_with(`"awards`) { 0 } else if is_in_medals { 2 } else { 3 }
    tab.close()
  }
}

test "an open tab fills in a part that's lacking from its own copy" {
  name = each("awards", "set_aside", "entries", "stage", "aids")
  text = json.encode(played())
  tab = open_save(text)
  tab.store(:local, save_key, text.replace(name, "was"), is_heard: each(true, false))
  tab.click("Flip")
  expect messages(tab).is_empty() and stored_progress(tab) == played().after(:flip, 0)
}
