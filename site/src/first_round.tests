// README.md's example, step by step. It's tried on every wiring, even the two that are never dealt.
import test_tabs { css, role, wait }
import ./helpers { Listener, arrange, medals_won, open_piano }
import ./rules/pianos { Piano }
import ./sound/speaker { Speaker }

with test_tabs, Speaker = Listener {}

const strings = Piano.toy.scale.strings

test "README.md's first round wins In tune, however the Toy is dealt" {
  set_time_limit(120s)
  wiring = each(Piano.toy.scale.arrangements())
  tab = open_piano(:toy, wiring, shows_steps: false)
  tab.click("Show step counts")

  for _ in 0..4 {
    if tab.is_disabled("Hint") { break }
    tab.click("Hint")
    for name in tab.texts(css(".hinted")) { tab.click(name) }
  }

  expect tab.is_visible("No other pair can tell you more.")

  tab.click("Peek")
  expect not tab.is_visible(role(:dialog)) and tab.count(css(".strip")) == 2
  low_to_high = tab.name_of(css(".strip:first-child")).split_text(", ").map(name => "{name}")
  steps = tab.texts(css(".piano-key")).map(name => {
    strings[low_to_high.find(name) else panic("an arrangement has every key")]
  })

  arrange(tab, steps)
  expect tab.texts(css(".arc")).all(label => label.ends_with("✓"))

  tab.click("Final note")
  said = tab.texts(css(".desk p"))
  if not strings.any(step => said == ["That's step {step}, and your line has it at step {step}."]) {
    tab.click("Flip")
  }

  tab.click("Play the tune")
  wait(10s)
  expect tab.is_visible("Bravo! Every key is home") and tab.is_visible("That was Hot Cross Buns.")
  expect medals_won(tab) == ["In tune"]
}
