import ./evidence { Pair }
import ./game { wired }

// This wiring needs only keys 0 and 1 exchanged.
fn begun() -> Progress {
  Progress { round: Round { game: wired(:toy, [2, 0, 4, 6]) } }
}

fn medals_after(pairs: Size, aids: List<Aid>, is_right: Bool = true) -> List<Medal> {
  var round = Round { ..begun().round, aids }
  for pair in evidence.all_pairs(4)[..pairs] { round.game.press(pair) }
  if is_right { round.game.swap(Pair.of_keys(0, 1)) }
  round.game.take_final_note()
  expect round.medals().is_empty()
  round.game.finish()
  round.medals()
}

test "each medal is given by its own rule" {
  expect medals_after(4, []) == [:in_tune, :on_par, :by_ear]
  expect medals_after(5, []) == [:in_tune, :by_ear]
  expect medals_after(4, [:hint]) == [:in_tune, :by_ear]
  expect medals_after(4, [:step_counts]) == [:in_tune, :on_par]
  expect medals_after(4, [:peek]) == [:in_tune]
  expect medals_after(4, [], is_right: false) == []
}

test "step counts are help only once there's one to read, and turning them off doesn't undo it" {
  var progress = begun().after(:show_steps(true), 0)
  expect progress.round.aids == []
  progress = progress.after(:press(Pair.of_keys(0, 1)), 0).after(:show_steps(false), 0)
  expect progress.round.aids == [:step_counts]
}

test "an unfinished round waits while the player is at another piano" {
  var progress = begun()
  progress.round.game.press(Pair.of_keys(0, 1))
  left = progress.round
  progress.sit_at(:school, 1)
  expect progress.round.game.piano == :school and progress.round.game.entries.is_empty()
  progress.sit_at(:toy, 2)
  progress.sit_at(:toy, 3)
  expect progress.round == left and progress.set_aside.size == 1
}

test "medals are given once, and outlast their round" {
  var progress = begun()
  progress.round.game.swap(Pair.of_keys(0, 1))
  progress.round.game.take_final_note()
  progress.round.game.finish()
  progress.award_medals()
  progress.award_medals()
  progress.sit_at(:school, 1)
  progress.sit_at(:toy, 2)
  expect progress.round.game.stage == :listening and progress.awards.size == 3
  expect progress.has_won(:toy, :by_ear) and not progress.has_won(:school, :by_ear)
}

test "scrambling one piano leaves the other rounds, the medals and the switch alone" {
  var progress = Progress { ..begun(), awards: [Award { piano: :parlor, medal: :by_ear }] }
  progress.last_switch = true
  progress.round.game.press(Pair.of_keys(0, 1))
  left = progress.round
  progress.sit_at(:school, 1)
  progress.round.use(:peek)
  progress.scramble(2)
  expect progress.round == Round { game: Game(:school, 2) }
  progress.sit_at(:toy, 3)
  expect progress.round == left and progress.shows_steps() and progress.has_won(:parlor, :by_ear)
}
