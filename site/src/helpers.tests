import json
import test_tabs { BrowserTab, css, open_blank_tab }
import ./rules/evidence { Pair }
import ./rules/game { wired }
import ./rules/phrases { Strike }
import ./rules/pianos { Piano }
import ./rules/progress { Progress }
import ./rules/scale { Arrangement }
import ./sound/speaker { Speaker }

// Keeps the notes of each phrase that the page plays.
pub shared type Listener { pub heard: List<List<Int>> = [] }

pub Listener is Speaker {
  fn play(edit self, strikes: [Strike]) {
    if not strikes.is_empty() { @heard.push(strikes.map(strike => strike.note)) }
  }
}

pub fn open_piano(
  piano: Piano,
  wiring: Arrangement,
  shows_steps: Bool = true,
  browser: Str = "tab",
) -> BrowserTab {
  saved = Progress(wired(piano, wiring)).after(:show_steps(shows_steps), 0)
  open_save(json.encode(saved), browser: browser)
}

// A round by ear, in which these pairs have been heard and guessed.
pub fn open_guessed(
  piano: Piano,
  wiring: Arrangement,
  pairs: [Pair],
  guess: fn(Pair) -> List<Int>,
) -> BrowserTab {
  var played = Progress(wired(piano, wiring))
  for pair in pairs {
    played = played.after(:press(pair), 0).after(:pencil_in(pair, guess(pair)), 0)
  }

  open_save(json.encode(played))
}

// This is spelled out, and not imported, so that the tests would notice a page that changed it.
pub const save_key = "scrambled-piano"

pub fn stored_text(tab: BrowserTab) -> Text {
  tab.stored(:local, save_key) else panic("there's a save")
}

pub fn stored_progress(tab: BrowserTab) -> Progress { json.decode<Progress>(stored_text(tab)) }

pub fn open_save(text: Str, browser: Str = "tab") -> BrowserTab {
  tab = open_blank_tab(browser: browser)
  tab.store(:local, save_key, text)
  tab.visit("/")
  tab
}

// Most tests use this wiring. From low to high, its keys are Moon, Drop, Sun and Leaf.
pub const toy_wiring: Arrangement = [4, 0, 6, 2]

pub const school_wiring: Arrangement = [3, 10, 5, 0, 7]
pub const parlor_wiring: Arrangement = [7, 0, 9, 2, 5, 4]

pub fn open_toy(shows_steps: Bool = true) -> BrowserTab {
  open_piano(:toy, toy_wiring, shows_steps: shows_steps)
}

// By ear, with Sun and Moon heard, and guessed to be 2 steps apart.
pub fn open_guessed_toy() -> BrowserTab {
  open_guessed(:toy, toy_wiring, [Pair.of_keys(0, 1)], _ => [2])
}

pub fn open_school_by_ear() -> BrowserTab { open_piano(:school, school_wiring, shows_steps: false) }

pub fn press_pair(tab: BrowserTab, one: Str, other: Str) {
  tab.click(one)
  tab.click(other)
}

// For a round that has a medal at stake.
pub fn peek(tab: BrowserTab) {
  tab.click("Peek")
  tab.click("Peek anyway")
}

pub fn pencil_in(tab: BrowserTab, numbers: [Int]) {
  for steps in numbers { tab.click("Pencil in {steps.with_noun("step", "steps")}") }
}

pub fn guess_pair(tab: BrowserTab, one: Str, other: Str, numbers: [Int]) {
  press_pair(tab, one, other)
  pencil_in(tab, numbers)
}

// By ear, with Moon heard against each other key. Moon and Heart are really 5 steps apart.
pub fn open_misheard_parlor() -> BrowserTab {
  tab = open_piano(:parlor, parlor_wiring, shows_steps: false)
  for (name, steps) in [("Sun", 7), ("Leaf", 9), ("Drop", 2), ("Heart", 4), ("Bell", 4)] {
    guess_pair(tab, "Moon", name, [steps])
  }

  tab
}

// How many arrangements the notebook says fit the guesses.
pub fn fitting(tab: BrowserTab) -> Text { tab.texts(css(".fitting strong")).join("") }

pub fn pencilled(tab: BrowserTab) -> List<Text> { tab.texts(css(".guesses [aria-pressed=true]")) }

pub fn marked(tab: BrowserTab) -> List<Text> { tab.texts(css(".entry:has(.mark) .pair")) }

pub fn hint(tab: BrowserTab) -> Text { tab.texts(css(".hint p")).join("") }

pub fn held(tab: BrowserTab) -> List<Text> { tab.texts(css(".piano-key[aria-pressed=true]")) }

pub fn piano_tab(title: Str) -> Text { css("[role=tab]", showing: title) }

pub fn medals_won(tab: BrowserTab) -> List<Text> { tab.texts(css("li:has(.medal.won) strong")) }

pub fn tile(name: Str) -> Text { css(".tile[aria-label^={name}]") }

// Each tile's label, in the keyboard's order. Reading a tile's own text would need Chromium.
pub fn tiles(tab: BrowserTab) -> List<Text> {
  tab.texts(css(".piano-key")).map(name => {
    tab.attribute(tile(name), "aria-label") else panic("a tile has a label")
  })
}

// The page's text, with the parts of the picture that go by a key or a string.
pub fn appearance(tab: BrowserTab) -> List<Text> {
  var parts = tiles(tab)
  parts += tab.texts(css("header, .piano, .bench > :not(.tiles), .notebook, dialog"))
  parts += tab.texts(css(".piano-key.down")) + tab.texts(css(".piano-key.hinted"))
  parts.push("{tab.count(css(".belongs"))} tags, {tab.count(css(".strip .disc"))} keys face up")
  parts.push("{tab.count(css(".notebook *"))} marks in the notebook")
  for key in 0..tab.count(css(".piano-key")) {
    for wire in ["pin", "upper", "lower"] {
      parts.push(tab.attribute(css("g.key-{key} .{wire}"), "d") else panic("a wire has a path"))
    }
  }

  parts
}

pub fn swap(tab: BrowserTab, one: Str, other: Str) {
  tab.click(tile(one))
  tab.click(tile(other))
}

// The keys on the line from low to high, by the step that each says it's at.
pub fn line(tab: BrowserTab) -> Text {
  var names = List<Text>()
  for step in 0..=14 { names.append(tab.texts(css(".tile[aria-label$=' {step}']"))) }
  names.join(" ")
}

// Swaps keys until each is at its step, which are given as a wiring's are. Clicking a tile needs
// Chromium, so this picks them with Enter unless it's told otherwise.
pub fn arrange(tab: BrowserTab, steps: Arrangement, by_mouse: Bool = false) {
  names = tab.texts(css(".piano-key"))
  for key, step in steps {
    in_the_way = tiles(tab).find_where(label => label.ends_with(" {step}"))
      else panic("a key is on each string")
    if in_the_way == key { continue }
    for picked in [tile(names[key]), tile(names[in_the_way])] {
      if by_mouse { tab.click(picked) } else { tab.press_in(picked, "enter") }
    }
  }

  expect tiles(tab) == List.filled_by(names.size, key => "{names[key]} at step {steps[key]}")
}

// Hears enough of `open_toy`'s piano, and arranges its keys in the mirror image of the truth.
pub fn solve_upside_down(tab: BrowserTab) {
  press_pair(tab, "Moon", "Leaf")
  press_pair(tab, "Sun", "Moon")
  arrange(tab, Piano.toy.scale.mirror(toy_wiring), by_mouse: true)
}

// The button that takes the final note in spite of a warning.
pub const take_it_anyway = "Take it anyway"

// This fails if the page gives no warning.
pub fn take_final_note_anyway(tab: BrowserTab) {
  tab.click("Final note")
  tab.click(take_it_anyway)
}

// For a generated round, which may or may not be ready for it.
pub fn take_final_note_warned_or_not(tab: BrowserTab) {
  tab.click("Final note")
  if tab.is_visible(take_it_anyway) { tab.click(take_it_anyway) }
}

// Ends the round with the line as it is, in spite of a warning.
pub fn finish_anyway(tab: BrowserTab) {
  take_final_note_anyway(tab)
  tab.click("Play the tune")
}

// Plays `open_toy`'s round to a win. By ear there's a warning, since this pencils nothing in.
pub fn win_toy(tab: BrowserTab, is_by_ear: Bool = false) {
  solve_upside_down(tab)
  if is_by_ear { take_final_note_anyway(tab) } else { tab.click("Final note") }
  tab.click("Flip")
  tab.click("Play the tune")
}
