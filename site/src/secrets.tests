// What the page gives away of the wiring. Each test does the same thing to pianos that are wired
// differently, and compares what comes out.
import json
import test_tabs { BrowserTab, css, open_tab, role }
import ./helpers { Listener, appearance }
import ./rules/evidence { Pair }
import ./rules/game { wired }
import ./rules/progress { Progress }
import ./rules/scale { Arrangement }
import ./sound/speaker { Speaker }

with test_tabs, Speaker = Listener {}

// Hands the tab a Toy round that's played by ear, as another tab's save would.
fn deal(tab: BrowserTab, wiring: Arrangement, has_a_pair: Bool) {
  var begun = Progress(wired(:toy, wiring))
  if has_a_pair { begun = begun.after(:press(Pair.of_keys(0, 1)), 0) }
  tab.store(:local, "scrambled-piano", json.encode(begun))
  Speaker.heard = []
}

// Every key has another pitch in the mirror image, and every pair has the same gap.
fn expect_mirrors_alike(tab: BrowserTab, has_a_pair: Bool, act: fn()) {
  mirrors: List<Arrangement> = [[4, 0, 6, 2], [2, 6, 0, 4]]
  outcomes = mirrors.map(wiring => {
    deal(tab, wiring, has_a_pair)
    act()
    outcome = (copy Speaker.heard, appearance(tab))
    if tab.is_visible(role(:dialog)) { tab.press("escape") }
    outcome
  })

  expect outcomes[0] == outcomes[1]
}

test "before the final note, no shortcut gives a key's pitch away" {
  set_time_limit(120s)
  has_a_pair = each(false, true)
  tab = open_tab("/")
  for key in "abcdefghijklmnopqrstuvwxyz1234?".chars {
    expect_mirrors_alike(tab, has_a_pair, () => tab.press("{key}"))
  }

  expect_mirrors_alike(tab, has_a_pair, () => tab.press("escape"))
}

// This finds the controls by the Tab key, so it covers one that's added later.
test "nor does any control" {
  set_time_limit(120s)
  has_a_pair = each(false, true)
  tab = open_tab("/")
  for stop in 0..40 {
    expect_mirrors_alike(tab, has_a_pair, () => {
      tab.focus(css("[role=tab][aria-selected=true]"))
      for _ in 0..stop { tab.press("tab") }
      tab.press("space")
    })

    if tab.is_focused("Hint") { return }
  }

  panic("the Tab key never reached the last control")
}
