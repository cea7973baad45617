// What the page gives away of the wiring. Each test does the same thing to pianos that are wired
// differently, and compares what comes out.
import json
import random
import test_tabs { BrowserTab, css, open_tab, role }
import ./helpers { Listener, appearance, save_key, take_it_anyway }
import ./rules/evidence { Pair, all_pairs }
import ./rules/game { wired }
import ./rules/pianos { Piano }
import ./rules/progress { Progress }
import ./rules/scale { Arrangement }
import ./sound/speaker { Speaker }

with test_tabs, Speaker = Listener {}

// Hands the tab a Toy round that's played by ear, as another tab's save would.
fn deal(tab: BrowserTab, wiring: Arrangement, has_a_pair: Bool) {
  var begun = Progress(wired(:toy, wiring))
  if has_a_pair { begun = begun.after(:press(Pair.of_keys(0, 1)), 0) }
  tab.store(:local, save_key, json.encode(begun))
  Speaker.heard = []
}

// Every key has another pitch in the mirror image, and every pair has the same gap.
fn expect_mirrors_alike(tab: BrowserTab, has_a_pair: Bool, act: fn()) {
  mirrors: List<Arrangement> = [[4, 0, 6, 2], [2, 6, 0, 4]]
  outcomes = mirrors.map(wiring => {
    deal(tab, wiring, has_a_pair)
    act()
    outcome = (copy Speaker.heard, appearance(tab))
    if tab.is_visible(role(:dialog)) { tab.press("escape") }
    outcome
  })

  expect outcomes[0] == outcomes[1]
}

test "before the final note, no shortcut gives a key's pitch away" {
  set_time_limit(120s)
  has_a_pair = each(false, true)
  tab = open_tab("/")
  for key in "abcdefghijklmnopqrstuvwxyz1234?".chars {
    expect_mirrors_alike(tab, has_a_pair, () => tab.press("{key}"))
  }

  expect_mirrors_alike(tab, has_a_pair, () => tab.press("escape"))
}

// This finds the controls by the Tab key, so it covers one that's added later.
test "before the final note, no control gives a key's pitch away" {
  set_time_limit(300s)
  has_a_pair = each(false, true)
  tab = open_tab("/")
  for stop in 0..40 {
    expect_mirrors_alike(tab, has_a_pair, () => {
      tab.focus(css("[role=tab][aria-selected=true]"))
      for _ in 0..stop { tab.press("tab") }
      tab.press("space")
    })

    if tab.is_focused("Hint") { return }
  }

  panic("the Tab key never reached the last control")
}

// The player's moves are drawn from the seed alone, so they're the same for every wiring. Each
// guess agrees with the line, which lets the page say that it's time for the final note. But from
// seed 4 on, too many are the widest gap, so they clash.
fn play_by_ear(piano: Piano, wiring: Arrangement, seed: Int) -> Progress {
  var rng = random.new(seed), played = Progress(wired(piano, wiring))
  var pairs = all_pairs(wiring.size)
  rng.shuffle(edit pairs)
  played = played.after(:swap(pairs[4]), 0)
  for pair in pairs[..1 + seed % 4] {
    played = played.after(:press(pair), 0)
    if seed >= 4 {
      played = played.after(:pencil_in(pair, [piano.scale.top()]), 0)
    } else if seed % 3 != 0 {
      played = played.after(:pencil_in(pair, [pair.gap_in(played.round.game.line)]), 0)
    }
  }

  played
}

// `known` is all that the page may go by.
fn expect_as_before(tab: BrowserTab, edit seen: Map<Text, List<Text>>, known: Str) {
  page = appearance(tab)
  expect seen.get_or_insert(known, copy page) == page
}

test "by ear, the page goes only by whether a pair could tell more, and by the final note's key" {
  set_time_limit(300s)
  (piano, stride) = each((Piano.toy, 1), (Piano.school, 7))
  seed = each(0, 1, 2, 3, 5)
  var seen = Map<Text, List<Text>>()
  tab = open_tab("/")
  wirings = piano.scale.arrangements()
  for at in 0..wirings.size by stride {
    tab.store(:local, save_key, json.encode(play_by_ear(piano, wirings[at], seed)))
    is_all_told = tab.is_visible("No other pair can tell you more.")
    expect_as_before(tab, edit seen, "listening, {is_all_told}")
    tab.click("Peek")
    expect_as_before(tab, edit seen, "asked about a peek, {is_all_told}")
    tab.click("Don't peek")
    tab.click("Final note")
    if tab.is_visible(role(:dialog)) {
      expect_as_before(tab, edit seen, "warned, {is_all_told}")
      tab.click(take_it_anyway)
    }

    expect_as_before(tab, edit seen, "turning, {tab.texts(css(".piano-key.down"))}")
  }
}
