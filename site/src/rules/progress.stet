// All that's kept between visits: a round for each piano that has been tried, and the medals.
import json { Json }
import ./evidence { Pair }
import ./game { Game }
import ./guess { Guess }
import ./pianos { Piano }

part progress/medals, progress/step_counts, progress/waiting

pub type Aid = step_counts | hint | peek
pub Aid is Json

// `shows_steps` is the round's own setting, which it has once something has sounded in it.
pub data Round { game: Game, aids: List<Aid> = [], shows_steps: Bool? = none }
pub Round is Json

// All that a control can do to the save.
pub type Move =
  | press(Pair)
  | pencil_in(Pair, guess: Guess)
  | swap(Pair)
  | flip
  | take_final_note
  | finish
  | take_hint
  | peek
  | show_steps(is_on: Bool)
  | sit_at(Piano)
  | scramble

pub type Progress {
  pub readonly round: Round,
  pub readonly set_aside: List<Round> = [],
  pub readonly awards: List<Award> = [],
  // How the player last set the step counts switch, at any piano.
  pub readonly last_switch: Bool = false,
}
  // Only winning touches the medals, and only changing pianos touches the waiting rounds.
  claim every method except [award_medals] { @awards == old @awards }
  claim every method except [sit_at] { @set_aside == old @set_aside }

pub Progress is Json { last_switch as "shows_steps" }

pub fn Progress.new(game: Game) -> Progress {
  claim result.round == Round { game } and result.set_aside.is_empty() and result.awards.is_empty()

  Progress { round: Round { game } }
}

// The first of these rounds that's at `piano` is in hand, or else a new one is. The rest wait.
pub fn Progress.of_parts(
  piano: Piano,
  take rounds: List<Round>,
  take awards: List<Award>,
  last_switch: Bool,
  seed: Int,
) -> Progress {
  claim result.awards == awards and result.round.game.piano == piano
  claim every round in rounds { result.has_round(round) }
  claim every round in result.set_aside { rounds.has(round) }
  claim rounds.has(result.round) or result.round == Round { game: Game(piano, seed) }

  var set_aside = take rounds
  round = take_up(edit set_aside, piano, seed)
  Progress { round, set_aside, awards, last_switch }
}

pub fn Progress.rounds(self) -> List<Round> { [@round] + @set_aside }

pub spec fn Progress.has_round(self, round: Round) -> Bool {
  @round == round or @set_aside.has(round)
}

// Once the wiring has been revealed, nothing counts as help.
pub fn Round.use(edit self, aid: Aid) {
  claim @game == old @game and @shows_steps == old @shows_steps
  claim every other: Aid {
    @aids.has(other) == (old @aids.has(other) or (other == aid and @game.stage is not :finished(_)))
  }

  if @game.stage is not :finished(_) and not @aids.has(aid) { @aids.push(aid) }
}

// `seed` deals a new round, if the move needs one.
pub fn Progress.after(self, move: Move, seed: Int) -> Progress {
  claim may_follow(self, result, seed)
  claim if move is not :sit_at(_) { result.set_aside == @set_aside }

  // The new medals are just those that the round in hand has won, at its own piano.
  claim every award: Award {
    is_earned = award.piano == result.round.game.piano and result.round.medals().has(award.medal)
    result.awards.has(award) == (@awards.has(award) or is_earned)
  }

  // The switch sets the round in hand, and a round follows it until something has sounded.
  claim if all_have_step_counts_settled(self) { all_have_step_counts_settled(result) }
  claim result.last_switch == if move is :show_steps(is_on) { is_on } else { @last_switch }
  claim if move is :show_steps(_) or not result.round.has_sounded() {
    result.shows_steps() == result.last_switch
  }

  claim if has_step_counts_settled(@round) and move is not :show_steps(_) | :sit_at(_) | :scramble {
    result.shows_steps() == @shows_steps()
  }

  // Changing pianos loses no unfinished round, and changes no round's setting.
  claim if all_have_step_counts_settled(self) and move is :sit_at(_) {
    (@round.game.stage is :finished(_) or keeps_game_and_step_counts(result, @round))
      and every round in @set_aside { keeps_game_and_step_counts(result, round) }
  }

  // A round that's begun by ear forfeits that only by its own switch, or by a peek in it.
  claim if is_by_ear(@round) and move is not :show_steps(true) | :peek | :sit_at(_) | :scramble {
    is_by_ear(result.round)
  }

  claim if is_by_ear(@round) and move is :sit_at(_) and @round.game.stage is not :finished(_) {
    result.has_round(@round)
  }

  claim every round in @set_aside {
    if is_by_ear(round) { result.has_round(round) }
  }

  // Only a peek records a peek in the round that's being played, so a guess or a hint never does.
  claim if move is not :peek | :sit_at(_) | :scramble {
    result.round.aids.has(:peek) == @round.aids.has(:peek)
  }

  // A guess isn't a hint, and doesn't count against par.
  claim if move is :pencil_in(_, _) {
    result.round.game.entries.size == @round.game.entries.size
      and result.round.aids.has(:hint) == @round.aids.has(:hint)
  }

  // A hint leaves the game as it was, and is recorded.
  claim if move == :take_hint {
    result.round.game == @round.game
      and (result.round.aids.has(:hint) or @round.game.stage is :finished(_))
  }

  var next = copy self
  match move {
    :press(pair) => next.round.game.press(pair)
    :pencil_in(pair, guess) => next.round.game.pencil_in(pair, guess)
    :swap(pair) => next.round.game.swap(pair)
    :flip => next.round.game.flip()
    :take_final_note => next.round.game.take_final_note()
    :finish => next.round.game.finish()
    :take_hint => next.round.use(:hint)
    :peek => next.round.use(:peek)
    :show_steps(is_on) => (next.last_switch, next.round.shows_steps) = (is_on, is_on)
    :sit_at(piano) => next.sit_at(piano, seed)
    :scramble => next.scramble(seed)
  }

  next.settle_step_counts()
  next.round.record_step_counts()
  next.award_medals()
  next
}

// Nothing is taken back. The medals are kept, and each round is either a new deal or goes on from
// the one that was at its piano. No second copy of a round is kept, to go back to.
spec fn may_follow(was: Progress, now: Progress, seed: Int) -> Bool {
  was.awards.all(award => now.awards.has(award))
    and (not has_one_round_each(was) or has_one_round_each(now))
    and comes_from(was, now.round, seed)
    and now.set_aside.all(round => comes_from(was, round, seed))
}

spec fn comes_from(was: Progress, round: Round, seed: Int) -> Bool {
  goes_on(was.round, round)
    or was.set_aside.any(earlier => goes_on(earlier, round))
    or round.game == Game(round.game.piano, seed)
}

spec fn goes_on(was: Round, now: Round) -> Bool {
  game.goes_on(was.game, now.game) and every aid: Aid { not was.aids.has(aid) or now.aids.has(aid) }
}

// Begins a new round at the same piano.
fn Progress.scramble(edit self, seed: Int) {
  claim identical(self, Progress {
    ..old self,
    round: Round { game: Game(old @round.game.piano, seed) },
  })

  @round = Round { game: Game(@round.game.piano, seed) }
}
