import json
import test_tabs { css }
import ../helpers { Listener, open_toy, press_pair }
import ../rules/game { wired }
import ../sound/speaker { Speaker }

with test_tabs, Speaker = Listener {}

const save_key = "scrambled-piano"

test "a tab that missed another's new round doesn't cost it a pair or a medal" {
  (first_step, last_step) = each(("Peek", "Hide"), ("Flip", "Hint"), ("Sun", "Moon"))
  tab = open_toy()
  tab.click(first_step)
  newer = json.encode(Progress(wired(:school, [7, 0, 10, 3, 5])))
  tab.store(:local, save_key, newer, is_heard: false)

  tab.click(last_step)
  expect tab.stored(:local, save_key) == newer
  expect tab.count(css(".piano-key")) == 5 and tab.count(css(".hinted, .strip .disc")) == 0
}
