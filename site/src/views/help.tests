import test_tabs { role }
import ../helpers { Listener, open_toy }
import ../sound/speaker { Speaker }

with test_tabs, Speaker = Listener {}

test "the help opens and closes, and keys pressed in it don't play" {
  tab = open_toy()
  tab.click("How to play")
  expect tab.has_text(role(:dialog), "Take the final note.")
  expect tab.has_text(role(:dialog), "Press one key and then Hint to get that key's best partner")
  for control in ["Try a number", "Pencil it in", "Rub out all"] {
    expect tab.has_text(role(:dialog), control)
  }

  tab.press("1")
  tab.click("Back to the piano")
  expect not tab.is_visible(role(:dialog)) and tab.is_visible("Press any two keys")
  tab.press("?")
  expect tab.is_visible(role(:dialog))
}
