// What Peek asks before it costs a medal.
import test_tabs { BrowserTab, css, open_tab, role }
import ./helpers {
  Listener, arrange, medals_won, open_toy, press_pair, save_key, stored_text,
  take_final_note_anyway, toy_wiring,
}
import ./sound/speaker { Speaker }

with test_tabs, Speaker = Listener {}

// The medals that the open question names.
fn named(tab: BrowserTab) -> List<Text> {
  titles: List<Text> = ["In tune", "On par", "By ear"]
  titles.filter(title => tab.has_text(role(:dialog), title))
}

fn is_face_up(tab: BrowserTab) -> Bool { tab.count(css(".strip .disc")) > 0 }

// By ear and within par, with the line as it's wired.
fn open_solved_toy() -> BrowserTab {
  tab = open_toy(shows_steps: false)
  press_pair(tab, "Sun", "Moon")
  press_pair(tab, "Moon", "Leaf")
  press_pair(tab, "Leaf", "Drop")
  arrange(tab, toy_wiring)
  tab
}

fn peek_after_the_final_note(tab: BrowserTab) {
  take_final_note_anyway(tab)
  tab.click("Peek")
}

test "Peek asks before it takes two medals, and declining costs nothing" {
  tab = open_solved_toy()
  peek_after_the_final_note(tab)
  expect named(tab) == ["On par", "By ear"] and not is_face_up(tab)
  if each(true, false) { tab.click("Don't peek") } else { tab.press("escape") }
  expect not is_face_up(tab) and tab.count(css(".alive")) == 0
  tab.click("Play the tune")
  expect medals_won(tab) == ["In tune", "On par", "By ear"]
}

test "agreeing to a peek shows the arrangements, and costs On par and By ear" {
  tab = open_solved_toy()
  peek_after_the_final_note(tab)
  tab.click("Peek anyway")
  expect is_face_up(tab)
  tab.click("Play the tune")
  expect medals_won(tab) == ["In tune"]
}

test "Peek's question names the same medals when the line is wrong" {
  tab = open_solved_toy()
  arrange(tab, [0, 4, 6, 2])
  peek_after_the_final_note(tab)
  expect named(tab) == ["On par", "By ear"]
}

test "after a hint Peek names only By ear, and after a peek it doesn't ask" {
  tab = open_toy(shows_steps: false)
  press_pair(tab, "Sun", "Moon")
  for label in ["Hint", "Peek"] { tab.click(label) }
  expect named(tab) == ["By ear"]
  for label in ["Peek anyway", "Hide"] { tab.click(label) }
  expect not is_face_up(tab) and not tab.is_visible(role(:dialog))
  tab.reload()
  tab.click("Peek")
  expect is_face_up(tab) and not tab.is_visible(role(:dialog))
}

test "beyond par, Peek names only By ear" {
  tab = open_toy(shows_steps: false)
  for key in "1213142324".chars { tab.press("{key}") }
  tab.click("Peek")
  expect tab.count(css(".entry")) == 5 and named(tab) == ["By ear"]
}

test "with step counts Peek names only On par, and a hint then leaves nothing to ask about" {
  tab = open_toy()
  press_pair(tab, "Sun", "Moon")
  tab.click("Peek")
  expect named(tab) == ["On par"]
  for label in ["Don't peek", "Hint", "Peek"] { tab.click(label) }
  expect is_face_up(tab) and not tab.is_visible(role(:dialog))
}

test "step counts that are on, but have shown nothing yet, leave By ear at stake" {
  tab = open_toy()
  tab.click("Peek")
  expect named(tab) == ["On par", "By ear"]
}

test "Peek's question goes when another tab moves on, even to a deal that's just the same" {
  first = open_toy()
  dealt = stored_text(first)
  first.click("Peek")
  open_tab("/").click("Flip")
  first.store(:local, save_key, dealt)
  expect not first.is_visible(role(:dialog)) and not is_face_up(first)
  first.click("Peek")
  expect named(first) == ["On par", "By ear"]
}

test "pressing Enter twice on Peek isn't agreeing" {
  tab = open_toy()
  tab.press_in("Peek", "enter")
  tab.press("enter")
  expect not is_face_up(tab)
}
