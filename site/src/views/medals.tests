import test_tabs { css }
import ../helpers {
  Listener, arrange, finish_anyway, medals_won, open_piano, open_toy, peek, press_pair, win_toy,
}
import ../rules/scale { Arrangement }
import ../sound/speaker { Speaker }

with test_tabs, Speaker = Listener {}

test "a win gives its medals, and leads to the next piano" {
  tab = open_toy()
  win_toy(tab)
  expect medals_won(tab) == ["In tune", "On par"]
  tab.click("Next piano")
  expect Speaker.play.calls.last()?.args.strikes.is_empty() == true
  tab.reload()
  expect tab.count(css(".piano-key")) == 5
  expect tab.name_of(css("[role=tab]:first-child .dots")) == "Medals: In tune, On par"
  expect tab.count(css(".dot.won")) == 2
}

test "a win at the last piano gives its medals, and leads to Scramble again" {
  wiring: Arrangement = [3, 7, 0, 5, 1, 6, 2, 4]
  tab = open_piano(:grand, wiring, shows_steps: false)
  arrange(tab, wiring)
  finish_anyway(tab)
  expect medals_won(tab) == ["In tune", "On par", "By ear"]
  expect not tab.is_visible("Next piano") and tab.texts(css(".primary")) == ["Scramble again"]
}

test "a hint, a peek and a glance at the counts each cost what the medals say" {
  set_time_limit(120s)
  (control, expected) = each(
    ("Sun", "In tune, On par, By ear"),
    ("Hint", "In tune, By ear"),
    ("Peek", "In tune"),
    ("Show step counts", "In tune, On par"),
  )
  tab = open_toy(shows_steps: false)
  press_pair(tab, "Moon", "Leaf")
  if control == "Peek" { peek(tab) } else { tab.click(control) }
  tab.click(if control == "Peek" { "Hide" } else { control })
  win_toy(tab, is_by_ear: true)
  expect medals_won(tab).join(", ") == expected
}

test "asking for a hint when there's none to give costs nothing" {
  tab = open_toy()
  press_pair(tab, "Moon", "Leaf")
  press_pair(tab, "Sun", "Moon")
  tab.press("h")
  win_toy(tab)
  expect medals_won(tab) == ["In tune", "On par"]
}
