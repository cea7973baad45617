import ./evidence { Interval, Pair, SingleNote }
import ./hints
import ./pianos { Piano }

const four = Scale { strings: [0, 2, 4, 6] }

fn heard(first: Size, second: Size, steps: Int) -> Interval {
  Interval { pair: Pair { first, second }, steps }
}

test "with nothing heard, every arrangement is alive" {
  notebook = Notebook(four, Evidence {})
  expect notebook.alive.size == 24 and notebook.one_of_each_twin().size == 12
}

test "the widest interval puts its keys at the ends, either way round" {
  notebook = Notebook(four, Evidence { intervals: [heard(0, 2, 6)] })
  expect notebook.alive == [[0, 2, 6, 4], [0, 4, 6, 2], [6, 2, 0, 4], [6, 4, 0, 2]]
  expect notebook.one_of_each_twin() == [[0, 2, 6, 4], [0, 4, 6, 2]]
  expect not notebook.has_only_twins()
}

test "hearing every pair still leaves two, and the final note leaves one" {
  wiring: Arrangement = [4, 0, 6, 2]
  intervals = evidence.all_pairs(4).map(pair => Interval { pair, steps: pair.gap_in(wiring) })
  expect Notebook(four, Evidence { intervals }).alive == [[2, 6, 0, 4], [4, 0, 6, 2]]
  expect Notebook(four, Evidence { intervals }).has_only_twins()

  settled = Notebook(four, Evidence { intervals, final_note: SingleNote { key: 0, pitch: 4 } })
  expect settled.alive == [[4, 0, 6, 2]] and settled.one_of_each_twin() == [[4, 0, 6, 2]]
}

// Follows the hints through every answer that the piano could give. Each notebook is narrowed from
// the one before, since making thousands of them afresh would take too long.
fn most_hints_needed(notebook: Notebook) -> Int {
  pair = hints.suggest(notebook) else return 0
  var most = 0
  for steps in Set.of(notebook.alive.map(pitches => pair.gap_in(pitches))) {
    interval = Interval { pair, steps }
    narrowed = Notebook {
      scale: notebook.scale,
      evidence: Evidence { intervals: notebook.evidence.intervals + [interval] },
      alive: notebook.alive.filter(pitches => interval.fits(pitches)),
    }

    most = max(most, most_hints_needed(narrowed))
  }

  most + 1
}

test "par is the most that following the hints can take" {
  set_time_limit(120s)
  piano = each(Piano.all)
  expect most_hints_needed(Notebook(piano.scale, Evidence {})) == piano.par
}
