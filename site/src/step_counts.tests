// Which rounds show their step counts, as the player goes from piano to piano.
import random
import test_tabs { BrowserTab, css }
import ./helpers {
  Listener, arrange, finish_anyway, medals_won, open_piano, open_save, piano_tab, press_pair,
  take_final_note_anyway,
}
import ./sound/speaker { Speaker }

with test_tabs, Speaker = Listener {}

const switch = "Show step counts"

test "walking past a round with the counts on doesn't cost it By ear" {
  tab = open_piano(:school, [7, 0, 10, 3, 5], shows_steps: false)
  press_pair(tab, "Sun", "Moon")
  tab.click(piano_tab("Toy"))
  tab.click(switch)
  tab.press_in(piano_tab("Toy"), "right")
  tab.press("right")
  expect tab.count(css(".piano-key")) == 6 and tab.is_checked(switch)

  tab.reload()
  tab.click(piano_tab("School"))
  expect not tab.is_checked(switch) and tab.texts(css(".entry")) == ["Sun and Moon no guess"]
  arrange(tab, [7, 0, 10, 3, 5], by_mouse: true)
  finish_anyway(tab)
  expect medals_won(tab) == ["In tune", "On par", "By ear"]
}

test "a new round follows the last use of the switch, and not the round that it replaces" {
  tab = open_piano(:school, [7, 0, 10, 3, 5], shows_steps: false)
  press_pair(tab, "Sun", "Moon")
  for target in [piano_tab("Toy"), switch, piano_tab("School")] { tab.click(target) }
  expect not tab.is_checked(switch)
  for label in ["Start over", "Scramble"] { tab.click(label) }
  expect tab.is_checked(switch)
}

// A round's step counts as README.md describes them. This shares no code with the rules.
type Kept { has_sounded: Bool = false, is_on: Bool = false, saw_a_count: Bool = false }
type Walk { rounds: List<Kept> = List.filled(3, Kept {}), at: Int = 0, last_use: Bool = false }

const titles: List<Text> = ["Toy", "School", "Parlor"]

// Each line is right from the start, so that every round can be won at the end.
const three_rounds = """
  \{"round": \{"game": \{"piano": "toy", "wiring": [4, 0, 6, 2], "line": [4, 0, 6, 2],
    "entries": [], "stage": "listening"}, "aids": []},
  "set_aside": [
    \{"game": \{"piano": "school", "wiring": [7, 0, 10, 3, 5], "line": [7, 0, 10, 3, 5],
      "entries": [], "stage": "listening"}, "aids": []},
    \{"game": \{"piano": "parlor", "wiring": [5, 9, 0, 7, 2, 4], "line": [5, 9, 0, 7, 2, 4],
      "entries": [], "stage": "listening"}, "aids": []}],
  "awards": []}
  """

type Step = sit_at(Int) | flip_switch | pair | final_note | reload

fn Walk.make(edit self, tab: BrowserTab, step: Step) {
  match step {
    :sit_at(piano) => {
      tab.click(piano_tab(titles[piano]))
      @at = piano
    }
    :flip_switch => {
      tab.click(switch)
      @last_use = not @rounds[@at].is_on
      @rounds[@at].is_on = @last_use
    }
    :pair => for key in ["1", "2"] { tab.press(key) }
    :final_note => if tab.is_visible("Final note") { take_final_note_anyway(tab) }
    :reload => tab.reload()
  }

  edit round = @rounds[@at]
  if not round.has_sounded { round.is_on = @last_use }
  if step is :pair | :final_note { round.has_sounded = true }
  if round.has_sounded and round.is_on { round.saw_a_count = true }
  expect tab.is_checked(switch) == round.is_on
  expect (tab.count(css(".desk strong")) == 1) == (round.has_sounded and round.is_on)
}

test "wherever the player goes, only a round's own switch shows its counts or costs it By ear" {
  set_time_limit(120s)
  var rng = random.new(each(0..12)), walk = Walk {}
  tab = open_save(three_rounds)
  for _ in 0..16 {
    walk.make(tab, match rng.below(12) {
      0 => :reload
      1 => :final_note
      2 | 3 | 4 => :pair
      5 | 6 => :flip_switch
      else => :sit_at(rng.below(3))
    })
  }

  for piano in 0..3 {
    for step in [Step.sit_at(piano), Step.final_note] { walk.make(tab, step) }
    tab.click("Play the tune")
    expect medals_won(tab).has("By ear") != walk.rounds[piano].saw_a_count
  }
}
