// Generated rounds on the page. The proofs stop at the rules, so these check that the page gives
// them the right values, shows their answers, and shows nothing else of the wiring.
import random
import test_tabs { BrowserTab, css, role }
import ./helpers {
  Listener, appearance, fitting, marked, open_piano, swap, take_final_note_warned_or_not, tile,
  tiles,
}
import ./sound/speaker { Speaker }
import ./rules/scale { Arrangement }

with test_tabs, Speaker = Listener {}

// These are all on the School piano, which has uneven gaps and a middle string.
const strings: Arrangement = [0, 3, 5, 7, 10]
const names: List<Text> = ["Sun", "Moon", "Leaf", "Drop", "Heart"]
const lowest_note = 69

type Move =
  | pair(Int, Int)
  | press(Int)
  | let_go
  | swap(Int, Int)
  | flip
  | hint
  | peek
  | answer(is_yes: Bool)
  | switch_counts
  | reload
  | try_out(Int)
  | pencil(Int)
  | rub_out_all

// A round takes a second or two, so the tests play a few from fixed seeds, and not hundreds. Help
// is drawn seldom enough that some rounds go without it.
fn draw_moves(seed: Int, count: Int) -> List<Move> {
  var rng = random.new(seed), moves = List<Move>()
  for _ in 0..count {
    (one, other) = (rng.below(5), rng.below(5))
    moves.push(match rng.below(16) {
      0 => :flip
      1 | 2 => :hint
      3 => :peek
      4 => :switch_counts
      5 => :reload
      6 | 7 => :swap(one, other)
      else => :pair(one, other)
    })

    if moves.last() == :peek { moves.push(:answer(true)) }
  }

  moves
}

const gaps: List<Int> = [2, 3, 4, 5, 7, 10]

// A player who hears some pairs, and is mostly right about them.
fn draw_guesses(seed: Int, wiring: Arrangement) -> List<Move> {
  var rng = random.new(seed), moves = List<Move>()
  for _ in 0..6 {
    one = rng.below(5)
    other = (one + 1 + rng.below(4)) % 5
    moves.push(:pair(one, other))
    moves.push(
      :pencil(if rng.below(3) == 0 { gaps[rng.below(6)] } else { gap(wiring, one, other) })
    )
    match rng.below(8) {
      0 => moves.push(:rub_out_all)
      1 => moves.push(:try_out(gaps[rng.below(6)]))
      2 => moves.extend([:switch_counts, :reload, :switch_counts])
      3 | 4 => moves.push(:pencil(gaps[rng.below(6)]))
      else => {}
    }
  }

  moves
}

// A player who presses single keys, and asks for hints in between.
fn draw_hints(seed: Int) -> List<Move> {
  var rng = random.new(seed), moves = List<Move>()
  for _ in 0..20 {
    moves.push(match rng.below(16) {
      0 => :reload
      1 => :swap(rng.below(5), rng.below(5))
      2..=4 => :let_go
      5..=9 => :hint
      else => :press(rng.below(5))
    })
  }

  moves
}

fn every_wiring() -> List<Arrangement> {
  var wirings: List<Arrangement> = [[]]
  for _ in strings {
    wirings = wirings.flat_map(some_keys => {
      strings.filter(pitch => not some_keys.has(pitch)).map(pitch => some_keys + [pitch])
    })
  }

  wirings
}

fn mirrored(pitches: Arrangement) -> Arrangement { pitches.map(pitch => 10 - pitch) }

fn gap(pitches: Arrangement, one: Int, other: Int) -> Int { (pitches[one] - pitches[other]).abs() }

// A shortcut can be pressed even when its button is disabled. Clicking a tile would need Chromium,
// which is too slow for so many rounds.
fn make(tab: BrowserTab, move: Move) {
  match move {
    :pair(one, other) => {
      tab.press("{one + 1}")
      tab.press("{other + 1}")
    }
    :press(key) => tab.press("{key + 1}")
    :let_go => tab.press("escape")
    :swap(one, other) => if tab.count(css(".tile:disabled")) == 0 {
      for key in [one, other] { tab.press_in(tile(names[key]), "enter") }
    }
    :flip => tab.press("f")
    :hint => tab.press("h")
    :peek => tab.click(css(".more button"))
    :answer(is_yes) => if tab.is_visible(role(:dialog)) {
      tab.click(if is_yes { "Peek anyway" } else { "Don't peek" })
    }
    :switch_counts => tab.click("Show step counts")
    :reload => tab.reload()
    :try_out(steps) => tab.click("Try {steps} steps")
    :pencil(steps) => tab.click("Pencil in {steps} steps")
    :rub_out_all => tab.click("Rub out all")
  }
}

// The round as README.md describes it. It shares no code with the rules.
type Model {
  wiring: Arrangement,
  line: Arrangement = strings,
  pairs: List<(Int, Int)> = [],
  held: Int? = none,
  hint: (Int, Int)? = none,
  left_out: Int? = none,
  on_desk: (Int, Int) = (0, 0),
  pencilled: List<((Int, Int), Int)> = [],
  final_key: Int? = none,
  sounds: List<List<Int>> = [],
  shows_counts: Bool = false,
  saw_counts: Bool = false,
  had_hint: Bool = false,
  peeked: Bool = false,
  is_peeking: Bool = false,
  is_asking: Bool = false,
}

fn Model.possible(self) -> List<Arrangement> {
  every_wiring().filter(guess => {
    @pairs.all(((one, other)) => gap(guess, one, other) == gap(@wiring, one, other))
      and (@final_key.map(key => guess[key] == @wiring[key]) else true)
  })
}

fn Model.guess(self, pair: (Int, Int)) -> List<Int> {
  gaps.filter(steps => @pencilled.has((pair, steps)))
}

fn Model.fitting(self, rubbed_out: (Int, Int)? = none) -> Int {
  guessed = @pairs.filter(pair => pair != rubbed_out and not @guess(pair).is_empty())
  every_wiring()
    .count(line => guessed.all(pair => @pencilled.has((pair, gap(line, pair.0, pair.1)))))
}

fn Model.totals(self) -> List<Text> {
  if @pencilled.is_empty() { return [] }
  var right = 0, unsure = 0, misheard = 0
  for pair in @pairs {
    (guess, truth) = (@guess(pair), gap(@wiring, pair.0, pair.1))
    if guess == [truth] {
      right += 1
    } else if guess.has(truth) {
      unsure += 1
    } else if not guess.is_empty() {
      misheard += 1
    }
  }

  ["{right} right, {unsure} unsure, {misheard} misheard"]
}

fn Model.is_open(self, one: Int, other: Int) -> Bool {
  @possible().any(guess => gap(guess, one, other) != gap(@wiring, one, other))
}

// Each possible wiring in turn is taken for the true one, and what it would leave is added up.
fn Model.left_after(self, one: Int, other: Int) -> Int {
  answers = @possible().map(guess => gap(guess, one, other))
  answers.sum(truth => answers.count(answer => answer == truth))
}

fn Model.best_pair(self) -> (Int, Int)? {
  keys = [0, 1, 2, 3, 4]
  if @held is some(held) {
    partners = keys.filter(key => @is_open(held, key))
    if partners.min_by(key => (@left_after(held, key), key)) is some(partner) {
      return (min(held, partner), max(held, partner))
    }
  }

  pairs = keys.flat_map(one => keys.map(other => (one, other)))
  open = pairs.filter(((one, other)) => one < other and @is_open(one, other))
  open.min_by(((one, other)) => (@left_after(one, other), other, one))
}

fn Model.take_hint(edit self) {
  (one, other) = @best_pair() else panic("more than a mirror pair is left")
  (@had_hint, @hint) = (true, (one, other))
  @left_out = if @held == one or @held == other { none } else { @held.take() }
}

fn Model.press(edit self, key: Int) {
  if @final_key is not none { return }
  held = @held.take() else {
    @held = key
    return
  }

  if held == key { return }
  pair = (min(held, key), max(held, key))
  if not @pairs.has(pair) {
    @pairs.push(pair)
    @hint = none
  }

  @on_desk = pair
  above = 55 + gap(@wiring, held, key)
  @sounds.push([55, above, 55, above])
}

fn Model.make(edit self, move: Move) {
  is_listening = @final_key is none
  match move {
    :pair(one, other) => for key in [one, other] { @press(key) }
    :press(key) => @press(key)
    :let_go => @held = none
    :swap(one, other) => if is_listening { @line.swap(one, other) }
    :flip => @line = mirrored(@line)
    :hint => if is_listening and @possible().size > 2 { @take_hint() }
    :peek if not @is_peeking and not @left_to_win().is_empty() => @is_asking = true
    :peek => (@peeked, @is_peeking) = (true, not @is_peeking)
    :answer(true) if @is_asking => (@is_asking, @peeked, @is_peeking) = (false, true, true)
    :answer(_) => @is_asking = false
    :switch_counts => @shows_counts = not @shows_counts
    :reload => (@is_peeking, @held, @hint) = (false, none, none)
    :try_out(steps) => @sounds.push([55, 55 + steps, 55, 55 + steps])
    :pencil(steps) if @pencilled.has((@on_desk, steps)) =>
      @pencilled.retain(mark => mark != (@on_desk, steps))
    :pencil(steps) => @pencilled.push((@on_desk, steps))
    :rub_out_all => @pencilled.retain(mark => mark.0 != @on_desk)
  }

  if @shows_counts and not (is_listening and @pairs.is_empty()) { @saw_counts = true }
}

fn Model.key_at(self, pitch: Int) -> Int {
  @line.find_where(own => own == pitch) else panic("every string has a key")
}

fn Model.take_final_note(edit self) {
  key = if @wiring[@key_at(0)] == 5 { @key_at(10) } else { @key_at(0) }
  (@final_key, @held, @hint) = (key, none, none)
  @sounds.push([lowest_note + @wiring[key]])
  if @shows_counts { @saw_counts = true }
}

fn Model.medals(self) -> List<Text> {
  if @line != @wiring { return [] }
  ["In tune"] + @left_to_win()
}

fn Model.left_to_win(self) -> List<Text> {
  var medals = List<Text>()
  if @pairs.size <= 4 and not @had_hint and not @peeked { medals.push("On par") }
  if not @saw_counts and not @peeked { medals.push("By ear") }
  medals
}

fn in_words(guess: [Int]) -> Text {
  match guess {
    [] => "no guess"
    [only] => "{only} steps?"
    [one, other] => "{one} or {other} steps?"
    [first, ..] => "{first}, {in_words(guess[1..])}"
  }
}

fn expect_same_reasoning(tab: BrowserTab, model: Model) {
  expect fitting(tab)
    == if model.shows_counts or model.is_peeking { "" } else { "{model.fitting()}" }
  has_clash = not model.shows_counts and model.fitting() == 0
  cures = model.pairs.filter(pair => has_clash and model.fitting(rubbed_out: pair) > 0)
  expect marked(tab) == cures.map(((one, other)) => "{names[one]} and {names[other]}")
  for said in tab.texts(css(".desk, .notebook")) {
    expect said.contains("Your guesses clash") == has_clash
    expect said.contains("At least two guesses are wrong") == (has_clash and cures.is_empty())
  }
}

fn expect_same_hint(tab: BrowserTab, model: Model) {
  expect tab.texts(css(".piano-key[aria-pressed=true]")).first()
    == model.held.map(key => names[key])
  hinted: List<Int> = if model.hint is some((one, other)) { [one, other] } else { [] }
  expect tab.texts(css(".hinted")) == hinted.map(key => names[key])
  expect tab.texts(css(".hint strong")).join("") == hinted.map(key => names[key]).join(" and ")
  if model.hint is some((one, other)) {
    reason = model.left_out.map(key => "{names[key]} has nothing more to tell. ") else ""
    expect tab.texts(css(".hint p")) == ["{reason}Try {names[one]} and {names[other]}."]
  } else {
    expect tab.count(css(".hint p"), showing: "nothing more") == 0
  }

  holds_one = hinted.any(key => key == model.held)
  partners = hinted.filter(key => holds_one and key != model.held)
  expect tab.texts(css(".desk .partner strong")) == partners.map(key => names[key])
}

fn expect_to_match(tab: BrowserTab, model: Model) {
  expect Speaker.heard == model.sounds
  expect tiles(tab) == [0, 1, 2, 3, 4].map(key => "{names[key]} at step {model.line[key]}")
  counts: List<Text> = if model.shows_counts or model.is_peeking {
    ["{model.possible().size}"]
  } else {
    []
  }

  expect tab.texts(css(".alive strong")) == counts
  expect tab.texts(css(".entry")) == model.pairs.map(((one, other)) => {
    count = if model.shows_counts {
      "{gap(model.wiring, one, other)} steps"
    } else {
      in_words(model.guess((one, other)))
    }

    "{names[one]} and {names[other]} {count}"
  })

  questions: List<Text> = if model.is_asking {
    ["Peeking forfeits {model.left_to_win().join(" and ")} for this round."]
  } else {
    []
  }

  expect tab.texts(css("dialog p")) == questions
  expect_same_reasoning(tab, model)
  expect_same_hint(tab, model)
  hinted = tab.texts(css(".hinted")).filter_map(name => names.find(name))
  if hinted is [one, other] { expect model.is_open(one, other) } else { expect hinted.is_empty() }
}

fn play(tab: BrowserTab, edit model: Model, moves: [Move]) {
  for move in moves {
    make(tab, move)
    model.make(move)
    expect_to_match(tab, model)
  }
}

test "the page agrees with a plain model of a round" {
  set_time_limit(120s)
  seed = each(0..20)
  var model = Model { wiring: every_wiring()[seed * 6 + 1] }
  tab = open_piano(:school, model.wiring, shows_steps: false)
  play(tab, edit model, draw_moves(seed, 3 + seed % 10))

  // Random moves would hardly ever win a medal.
  if seed % 4 != 0 {
    for key in 0..5 {
      play(tab, edit model, [:swap(key, model.key_at(model.wiring[key]))])
    }
  }

  take_final_note_warned_or_not(tab)
  model.take_final_note()
  expect_to_match(tab, model)
  play(tab, edit model, draw_moves(100 + seed, 3))
  tab.click("Play the tune")
  expect tab.texts(css("li:has(.medal.won) strong")) == model.medals()
  expect tab.count(css(".dot.won")) == model.medals().size
  expect Speaker.heard.last()?.first_items(3)
    == [7, 5, 3].map(pitch => lowest_note + model.wiring[model.key_at(pitch)])
}

test "the page reasons from guesses, and grades them, as the model does" {
  set_time_limit(120s)
  seed = each(0..12)
  var model = Model { wiring: every_wiring()[seed * 9 + 4] }
  tab = open_piano(:school, model.wiring, shows_steps: false)
  play(tab, edit model, draw_guesses(seed, model.wiring))
  take_final_note_warned_or_not(tab)
  model.take_final_note()
  expect_to_match(tab, model)
  play(tab, edit model, draw_moves(300 + seed, 3))
  tab.click("Play the tune")
  expect tab.texts(css(".totals b")) == model.totals()
}

test "the page gives the model's hints, whichever keys are held and let go" {
  set_time_limit(120s)
  seed = each(0..12)
  var model = Model { wiring: every_wiring()[seed * 10 + 3] }
  tab = open_piano(:school, model.wiring, shows_steps: false)
  play(tab, edit model, draw_hints(seed))
  take_final_note_warned_or_not(tab)
  model.take_final_note()
  expect_to_match(tab, model)
}

// Drawn pairs seldom lead to such a hint.
test "the page gives the model's hints after one that leaves the held key out" {
  set_time_limit(120s)
  seed = each(0..6)
  var model = Model { wiring: [3, 10, 5, 0, 7] }
  tab = open_piano(:school, model.wiring, shows_steps: false)
  play(tab, edit model, [:pair(1, 3), :pair(0, 4), :press(2), :hint])
  expect model.left_out == 2
  play(tab, edit model, draw_hints(500 + seed)[..10])
}

// This goes by what the page shows, as a player would, and not by the model's choice of hint.
test "whichever key is held, pressing the hinted keys that aren't held sounds just that pair" {
  set_time_limit(120s)
  key = each(0..5)

  // After either set of pairs, Leaf has nothing more to tell.
  heard: List<Move> = each([:pair(1, 3), :pair(0, 4)], [:pair(0, 2), :pair(2, 4), :pair(1, 3)], [])
  tab = open_piano(:school, [3, 10, 5, 0, 7], shows_steps: false)
  for move in heard + [:press(key), :hint] { make(tab, move) }
  hinted = tab.texts(css(".hinted"))
  for name in tab.texts(css(".hinted[aria-pressed=false]")) { tab.click(name) }
  expect tab.texts(css(".entry .pair"))[heard.size..] == [hinted.join(" and ")]
}

test "whenever Peek is pressed, it asks just what the model does, and declining changes nothing" {
  set_time_limit(120s)
  seed = each(0..8)
  var model = Model { wiring: every_wiring()[seed * 15 + 2] }
  tab = open_piano(:school, model.wiring, shows_steps: false)
  for move in draw_moves(400 + seed, 10).filter(move => move != :peek) {
    play(tab, edit model, [move, :peek, :answer(false)])
  }
}

test "a wiring and its mirror image look and sound alike until the final note" {
  set_time_limit(120s)
  seed = each(0..6)
  wiring = every_wiring()[seed * 17 + 5]
  tabs = [
    open_piano(:school, wiring, browser: "one"),
    open_piano(:school, mirrored(wiring), browser: "other"),
  ]
  for move in draw_moves(200 + seed, 12) {
    [one, other] = tabs.map(tab => {
      Speaker.heard = []
      make(tab, move)
      (copy Speaker.heard, appearance(tab))
    }) else panic("there are two tabs")

    expect one == other
  }

  Speaker.heard = []
  for tab in tabs { take_final_note_warned_or_not(tab) }
  expect Speaker.heard[0] != Speaker.heard[1]

  // Even then, only the step counts put the difference into words.
  expect (appearance(tabs[0]) != appearance(tabs[1])) == tabs[0].is_checked("Show step counts")
}
