// Which pair is worth hearing next.
import ./evidence { Pair }
import ./notebook { Notebook }
import ./scale { Arrangement, Scale }

// Whether the notebook already knows this pair's interval, because it was heard, or follows from
// others, or is all that's left.
pub fn is_determined(notebook: Notebook, pair: Pair) -> Bool {
  require pair.second < notebook.scale.size()
  claim result == not could_sound_two_ways(notebook, pair)

  one = notebook.alive.first() else return true
  notebook.alive.all(other => pair.gap_in(other) == pair.gap_in(one))
}

spec fn could_sound_two_ways(notebook: Notebook, pair: Pair) -> Bool {
  any one in notebook.alive {
    any other in notebook.alive { pair.gap_in(one) != pair.gap_in(other) }
  }
}

spec fn is_open(notebook: Notebook, pair: Pair) -> Bool {
  pair.second < notebook.scale.size() and could_sound_two_ways(notebook, pair)
}

spec fn has_a_partner(notebook: Notebook, key: Size) -> Bool {
  any pair: Pair { pair.has(key) and is_open(notebook, pair) }
}

// The pair whose interval should rule out the most, or none if every interval is known. It's one of
// the held key's pairs, unless all of those are known.
pub fn suggest(notebook: Notebook, held: Size? = none) -> Pair? {
  claim if result is some(pair) {
    pair.second < notebook.scale.size() and could_sound_two_ways(notebook, pair)
  }

  claim if result is none {
    every pair: Pair {
      if pair.second < notebook.scale.size() { not could_sound_two_ways(notebook, pair) }
    }
  }

  // A hint is never wasted on a pair that the player has already pressed.
  claim every heard in notebook.evidence.intervals { result != heard.pair }

  // A held key gets its best partner, and the leftmost if several are as good.
  claim if held is some(key) and has_a_partner(notebook, key) {
    result is some(best) and best.partner_of(key) is some(chosen) and every pair: Pair {
      if is_open(notebook, pair) and pair.partner_of(key) is some(partner) {
        (doubt_after(notebook, best), chosen) <= (doubt_after(notebook, pair), partner)
      }
    }
  }

  // Otherwise it's the best pair of all, and a tie goes by the right key and then the left.
  claim if result is some(best) and not (held is some(key) and has_a_partner(notebook, key)) {
    every pair: Pair {
      if is_open(notebook, pair) {
        (doubt_after(notebook, best), best.second, best.first)
          <= (doubt_after(notebook, pair), pair.second, pair.first)
      }
    }
  }

  open = evidence.all_pairs(notebook.scale.size()).filter(pair => not is_determined(notebook, pair))
  with_held = open.filter(pair => held is some(key) and pair.has(key))
  choices = if with_held.is_empty() { open } else { with_held }

  prove with_held.is_empty() == not (held is some(key) and has_a_partner(notebook, key))
  prove evidence.is_in_order(open)
  prove evidence.is_in_order(choices)

  // A tie goes to the first, and a key's pairs are listed by its partners, from the left.
  choices.min_by(pair => doubt_after(notebook, pair))
}

// A pair's answer sorts the living arrangements into groups, one for each interval. A group is
// as likely as it's large, so the sum of the squares measures how many are expected to be left.
fn doubt_after(notebook: Notebook, pair: Pair) -> Int {
  claim result == range_list(0, notebook.scale.top() + 1).sum(steps => {
    size = notebook.alive.count(pitches => pair.gap_in(pitches) == steps)
    size * size
  })

  var groups = List.filled(notebook.scale.top() + 1, 0)
  for at, pitches in notebook.alive {
    invariant every steps, size in groups {
      size == notebook.alive[..at].count(done => pair.gap_in(done) == steps)
    }

    groups[pair.gap_in(pitches)] += 1
  }

  groups.sum(size => size * size)
}

// When the hints run out, nothing is left to find but the direction.
pub proof fn no_hint_leaves_only_twins(notebook: Notebook, one: Arrangement, other: Arrangement) {
  require every pair: Pair { not is_open(notebook, pair) }
  require notebook.alive.has(one) and notebook.alive.has(other)
  claim other == one or other == notebook.scale.mirror(one)

  prove every a in 0..one.size {
    every b in 0..a { (one[a] - one[b]).abs() == (other[a] - other[b]).abs() }
  } by {
    prove not could_sound_two_ways(notebook, Pair { first: b, second: a })
  }

  same_gaps_make_twins(notebook.scale, one, other)
}

// The Hint button is on exactly when there's a hint to give, whichever key is held.
pub proof fn hints_last_until_only_twins_are_left(notebook: Notebook, held: Size?) {
  require notebook.evidence.final_note is none
  require suggest(notebook, held: held) returns _
  claim (suggest(notebook, held: held) is none) == notebook.has_only_twins()

  if suggest(notebook, held: held) is none {
    prove every one in notebook.alive {
      every other in notebook.alive { other == one or other == notebook.scale.mirror(one) }
    } by {
      no_hint_leaves_only_twins(notebook, one, other)
    }
  }
}

proof fn same_gaps_make_twins(strings: Scale, one: Arrangement, other: Arrangement) {
  require strings.is_arrangement(one) and strings.is_arrangement(other)
  require every a in 0..one.size {
    every b in 0..a { (one[a] - one[b]).abs() == (other[a] - other[b]).abs() }
  }

  claim other == one or other == strings.mirror(one)

  scale.every_string_has_a_key(strings, one)
  lowest = strings.key_on(one, 0)
  highest = strings.key_on(one, strings.top())

  // The keys at the ends are as far apart as keys can be, so they're at the ends in both.
  prove (other[lowest] - other[highest]).abs() == strings.top()

  // Every other key is then fixed by its distance from the lowest.
  prove every key in 0..one.size { (other[key] - other[lowest]).abs() == one[key] }
}
