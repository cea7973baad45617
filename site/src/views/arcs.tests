import test_tabs { BrowserTab, css }
import ../helpers {
  Listener, guess_pair, open_guessed, open_piano, open_school_by_ear, open_toy, press_pair, swap,
  tile, tiles,
}
import ../rules/evidence { all_pairs }
import ../rules/pianos { Piano }
import ../sound/speaker { Speaker }

with test_tabs, Speaker = Listener {}

fn arcs(tab: BrowserTab) -> List<Text> { tab.texts(css(".arc")) }

test "an arc says whether the line has its keys the right distance apart" {
  tab = open_toy()
  press_pair(tab, "Sun", "Moon")
  press_pair(tab, "Moon", "Leaf")
  press_pair(tab, "Moon", "Sun")
  expect arcs(tab) == ["needs 4", "needs 6"]
  swap(tab, "Moon", "Leaf")
  expect arcs(tab) == ["4 ✓", "needs 6"]
  expect tab.texts(css(".arc.agrees")) == ["4 ✓"] and tab.count(css(".arc.clashes")) == 1
  tab.click("Flip")
  expect arcs(tab) == ["4 ✓", "needs 6"]
}

test "an arc stands on its two keys, wherever they go" {
  tab = open_piano(:school, [7, 0, 10, 3, 5])
  press_pair(tab, "Sun", "Moon")
  swap(tab, "Sun", "Drop")
  arc = tab.bounding_box(css(".arc"))
  (low, high) = (tab.bounding_box(tile("Moon")), tab.bounding_box(tile("Sun")))
  expect arc.x.is_near(low.x + low.width / 2.0, 1.0)
  expect (arc.x + arc.width).is_near(high.x + high.width / 2.0, 1.0)
}

test "by ear, the arcs go by the player's guesses and give nothing away" {
  tab = open_toy(shows_steps: false)
  press_pair(tab, "Sun", "Moon")
  expect arcs(tab) == ["?"] and tab.texts(css(".guesses button")) == ["2", "4", "6"]

  // The true interval is 4, and the line has 2.
  tab.click("Pencil in 6 steps")
  expect arcs(tab) == ["needs 6"]
  tab.click("Rub out all")
  tab.click("Pencil in 2 steps")
  expect arcs(tab) == ["2 ✓"] and tab.texts(css(".guesses [aria-pressed=true]")) == ["2"]
  expect Speaker.heard.map(notes => notes[1]) == [59]

  tab.click("Show step counts")
  expect arcs(tab) == ["needs 4"]
}

test "of three numbers, an arc shows the one that the line agrees with, or else the lowest" {
  tab = open_school_by_ear()
  guess_pair(tab, "Sun", "Moon", [7, 5, 4])
  expect tiles(tab)[..2] == ["Sun at step 0", "Moon at step 3"] and arcs(tab) == ["4/… ✗"]
  swap(tab, "Moon", "Leaf")
  expect arcs(tab) == ["5/… ✓"]
}

test "pointing at a key, or picking it up, fades the other keys' arcs" {
  tab = open_toy()
  press_pair(tab, "Sun", "Moon")
  press_pair(tab, "Moon", "Leaf")
  tab.hover(tile("Sun"))
  expect tab.texts(css(".arc.faint")) == ["needs 6"]
  tab.hover("Flip")
  expect tab.count(css(".arc.faint")) == 0
  tab.click(tile("Leaf"))
  tab.hover(tile("Sun"))
  expect tab.texts(css(".arc.faint")) == ["needs 4"]
  tab.click(tile("Sun"))
  expect tab.count(css(".arc.faint")) == 0
}

test "up to par, no label covers another, even with long ones crowded round the middle" {
  set_time_limit(120s)
  piano = each(Piano.all)
  (strings, top) = (piano.scale.strings, piano.scale.top())
  pairs = all_pairs(strings.size).sorted_by(pair => {
    ((strings[pair.first] + strings[pair.second] - top).abs(), pair.gap_in(strings))
  })

  tab = open_guessed(piano, strings, pairs[..piano.par], _ => [top])
  for (width, height) in [(360, 740), (1280, 800), (1280, 660)] {
    tab.resize(width, height)
    boxes = tab.bounding_boxes(css(".arc:not(.crowded) span"))
    expect boxes.size == piano.par
    for at, one in boxes {
      for other in boxes[..at] {
        expect one.x >= other.x + other.width
          or other.x >= one.x + one.width
          or one.y >= other.y + other.height
          or other.y >= one.y + one.height
      }
    }
  }
}

test "beyond par, a label with no room is shown when its pair is current or its key is picked up" {
  set_time_limit(120s)
  tab = open_guessed(:grand, [3, 7, 0, 5, 1, 6, 2, 4], all_pairs(8), _ => [7])
  expect tab.count(css(".arc.crowded")) > 0
  for row in 1..=28 {
    tab.click(css("li:nth-child({row}) .entry"))
    expect tab.is_visible(css(".arc.current span"))
  }

  tab.press_in(tile("Drop"), "enter")
  expect tab.count(css(".arc:not(.faint, .crowded)")) == 7
}
