// The names that the page gives to keys and intervals.
import ../rules/evidence { Pair }

// Letters would look like notes and numbers like steps, so the keys are named after pictures.
const key_names: List<Text> = ["Sun", "Moon", "Leaf", "Drop", "Heart", "Bell", "Fish", "Crown"]

pub fn key_name(key: Int) -> Str { key_names[key] }

pub fn pair_name(pair: Pair) -> Text { "{key_name(pair.first)} and {key_name(pair.second)}" }

pub fn steps(count: Int) -> Text { count.with_noun("step", "steps") }

// Such as "2, 4 or 5 steps".
pub fn any_of_steps(counts: [Int]) -> Text {
  last = counts.last() else return "no guess"
  if counts.size == 1 { return steps(last) }
  "{counts[..counts.size - 1].map(count => "{count}").join(", ")} or {last} steps"
}

pub table interval_name(count: Int) -> Str {
  1    => "a minor second"
  2    => "a major second"
  3    => "a minor third"
  4    => "a major third"
  5    => "a perfect fourth"
  6    => "a tritone"
  7    => "a perfect fifth"
  8    => "a minor sixth"
  9    => "a major sixth"
  10   => "a minor seventh"
  11   => "a major seventh"
  12   => "an octave"
  13   => "a minor ninth"
  14   => "a major ninth"
  else => "wider than a ninth"
}

test "the intervals within an octave pair off, major with minor and perfect with perfect" {
  expect interval_name(6) == "a tritone" and interval_name(12) == "an octave"
  expect [1, 2, 3, 4, 5].map(count => "{interval_name(count)}, {interval_name(12 - count)}") == [
    "a minor second, a major seventh",
    "a major second, a minor seventh",
    "a minor third, a major sixth",
    "a major third, a minor sixth",
    "a perfect fourth, a perfect fifth",
  ]
}
