// All that's kept between visits: a round for each piano that has been tried, and the medals.
import json { Json }
import ./evidence { Pair }
import ./game { Game }
import ./guess { Guess }
import ./pianos { Piano }

pub type Aid = step_counts | hint | peek
pub Aid is Json

pub table Medal | title: Str | rule: Str {
  in_tune       | "In tune"  | "Put every key on its own string."
  on_par        | "On par"   | "Do it within par, with no hint and no peek."
  by_ear        | "By ear"   | "Do it with no step counts and no peek."
}

pub Medal is Json

// `shows_steps` is the round's own setting, which it has once something has sounded in it.
pub data Round { game: Game, aids: List<Aid> = [], shows_steps: Bool? = none }
pub Round is Json

pub data Award { piano: Piano, medal: Medal }
pub Award is Json

// All that a control can do to the save.
pub type Move =
  | press(Pair)
  | pencil_in(Pair, guess: Guess)
  | swap(Pair)
  | flip
  | take_final_note
  | finish
  | take_hint
  | peek
  | show_steps(is_on: Bool)
  | sit_at(Piano)
  | scramble

pub type Progress {
  pub readonly round: Round,
  pub readonly set_aside: List<Round> = [],
  pub readonly awards: List<Award> = [],
  // How the player last set the step counts switch, at any piano.
  pub readonly last_switch: Bool = false,
}
  // Only taking stock touches the medals, and only changing pianos touches the waiting rounds.
  claim every method except [take_stock] { @awards == old @awards }
  claim every method except [sit_at] { @set_aside == old @set_aside }

pub Progress is Json { last_switch as "shows_steps" }

pub fn Progress.new(game: Game) -> Progress {
  claim result.round == Round { game } and result.set_aside.is_empty() and result.awards.is_empty()

  Progress { round: Round { game } }
}

// The first of these rounds that's at `piano` is in hand, or else a new one is. The rest wait.
pub fn Progress.of_parts(
  piano: Piano,
  take rounds: List<Round>,
  take awards: List<Award>,
  last_switch: Bool,
  seed: Int,
) -> Progress {
  claim result.awards == awards and result.round.game.piano == piano
  claim every round in rounds { result.has_round(round) }
  claim every round in result.set_aside { rounds.has(round) }
  claim rounds.has(result.round) or result.round == Round { game: Game(piano, seed) }

  var set_aside = take rounds
  round = take_up(edit set_aside, piano, seed)
  Progress { round, set_aside, awards, last_switch }
}

pub fn Progress.rounds(self) -> List<Round> { [@round] + @set_aside }

pub spec fn Progress.has_round(self, round: Round) -> Bool {
  @round == round or @set_aside.has(round)
}

// Once the wiring has been revealed, nothing counts as help.
pub fn Round.use(edit self, aid: Aid) {
  claim @game == old @game and @shows_steps == old @shows_steps
  claim every other: Aid {
    @aids.has(other) == (old @aids.has(other) or (other == aid and @game.stage is not :finished(_)))
  }

  if @game.stage is not :finished(_) and not @aids.has(aid) { @aids.push(aid) }
}

fn Round.has_sounded(self) -> Bool {
  claim result == (@game.entries.size > 0 or @game.stage != :listening)

  not @game.entries.is_empty() or @game.final_key() is not none
}

// A round that has sounded keeps its own setting, or takes this one if it has none yet.
pub fn Round.with_setting(take self, is_on: Bool) -> Round {
  Round { ..self, shows_steps: if @has_sounded() { some(@shows_steps else is_on) } else { none } }
}

pub fn Round.medals(self) -> List<Medal> {
  claim result.has(:in_tune) == (@game.revealed_wiring() == @game.line)
  claim result.is_empty() or result.has(:in_tune)
  spec is_own_work = result.has(:in_tune) and not @aids.has(:peek)
  claim result.has(:on_par)
    == (is_own_work and not @aids.has(:hint) and @game.entries.size <= @game.piano.par)
  claim result.has(:by_ear) == (is_own_work and not @aids.has(:step_counts))

  if @game.revealed_wiring() != @game.line { return [] }
  var medals: List<Medal> = [:in_tune]
  if @aids.has(:peek) { return medals }
  if @game.entries.size <= @game.piano.par and not @aids.has(:hint) { medals.push(:on_par) }
  if not @aids.has(:step_counts) { medals.push(:by_ear) }
  medals
}

// The medals that a peek would forfeit. This doesn't look at the line, or naming them would tell
// the player whether it's right.
pub fn Round.at_stake(self) -> List<Medal> {
  claim not result.has(:in_tune)
  claim result.has(:on_par)
    == (not @aids.has(:peek) and not @aids.has(:hint) and @game.entries.size <= @game.piano.par)
  claim result.has(:by_ear) == (not @aids.has(:peek) and not @aids.has(:step_counts))

  if @aids.has(:peek) { return [] }
  var medals = List<Medal>()
  if @game.entries.size <= @game.piano.par and not @aids.has(:hint) { medals.push(:on_par) }
  if not @aids.has(:step_counts) { medals.push(:by_ear) }
  medals
}

// However a round goes on, a peek now can't be what loses it a medal that wasn't at stake.
pub proof fn a_peek_costs_only_what_is_at_stake(now: Round, later: Round, medal: Medal) {
  require goes_on(now, later) and later.medals().has(medal)
  claim now.at_stake().has(medal) or Round { ..later, aids: [:peek] }.medals().has(medal)
}

pub fn Progress.has_won(self, piano: Piano, medal: Medal) -> Bool {
  claim result == any award in @awards { award.piano == piano and award.medal == medal }

  @awards.has(Award { piano, medal })
}

// Whether the round in hand has step counts on.
pub fn Progress.shows_steps(self) -> Bool { @round.shows_steps else @last_switch }

pub spec fn has_settings(progress: Progress) -> Bool {
  has_setting(progress.round) and progress.set_aside.all(round => has_setting(round))
}

pub spec fn has_setting(round: Round) -> Bool {
  (round.shows_steps is not none) == round.has_sounded()
}

spec fn keeps_setting(now: Progress, round: Round) -> Bool {
  now.set_aside.has(round)
    or (now.round.game == round.game and now.round.shows_steps == round.shows_steps)
}

// Whether a round has been begun by ear, and nothing has forfeited that medal.
spec fn is_by_ear(round: Round) -> Bool {
  round.has_sounded()
    and round.shows_steps == false
    and not round.aids.has(:step_counts)
    and not round.aids.has(:peek)
}

// `seed` deals a new round, if the move needs one.
pub fn Progress.after(self, move: Move, seed: Int) -> Progress {
  claim may_follow(self, result, seed)
  claim if move is not :sit_at(_) { result.set_aside == @set_aside }

  // The new medals are just those that the round in hand has won, at its own piano.
  claim every award: Award {
    is_earned = award.piano == result.round.game.piano and result.round.medals().has(award.medal)
    result.awards.has(award) == (@awards.has(award) or is_earned)
  }

  // The switch sets the round in hand, and a round follows it until something has sounded.
  claim if has_settings(self) { has_settings(result) }
  claim result.last_switch == if move is :show_steps(is_on) { is_on } else { @last_switch }
  claim if move is :show_steps(_) or not result.round.has_sounded() {
    result.shows_steps() == result.last_switch
  }

  claim if has_setting(@round) and move is not :show_steps(_) | :sit_at(_) | :scramble {
    result.shows_steps() == @shows_steps()
  }

  // Changing pianos loses no unfinished round, and changes no round's setting.
  claim if has_settings(self) and move is :sit_at(_) {
    (@round.game.stage is :finished(_) or keeps_setting(result, @round))
      and every round in @set_aside { keeps_setting(result, round) }
  }

  // A round that's begun by ear forfeits that only by its own switch, or by a peek in it.
  claim if is_by_ear(@round) and move is not :show_steps(true) | :peek | :sit_at(_) | :scramble {
    is_by_ear(result.round)
  }

  claim if is_by_ear(@round) and move is :sit_at(_) and @round.game.stage is not :finished(_) {
    result.has_round(@round)
  }

  claim every round in @set_aside {
    if is_by_ear(round) { result.has_round(round) }
  }

  // A guess is neither a hint nor a peek, and doesn't count against par.
  claim if move is :pencil_in(_, _) {
    result.round.game.entries.size == @round.game.entries.size
      and result.round.aids.has(:hint) == @round.aids.has(:hint)
      and result.round.aids.has(:peek) == @round.aids.has(:peek)
  }

  // No other move records a peek in the round that's being played.
  claim if move is not :peek | :sit_at(_) | :scramble {
    result.round.aids.has(:peek) == @round.aids.has(:peek)
  }

  // A hint leaves the game as it was, and is recorded as a hint and never as a peek.
  claim if move == :take_hint {
    result.round.game == @round.game
      and (result.round.aids.has(:hint) or @round.game.stage is :finished(_))
      and result.round.aids.has(:peek) == @round.aids.has(:peek)
  }

  var next = copy self
  match move {
    :press(pair) => next.round.game.press(pair)
    :pencil_in(pair, guess) => next.round.game.pencil_in(pair, guess)
    :swap(pair) => next.round.game.swap(pair)
    :flip => next.round.game.flip()
    :take_final_note => next.round.game.take_final_note()
    :finish => next.round.game.finish()
    :take_hint => next.round.use(:hint)
    :peek => next.round.use(:peek)
    :show_steps(is_on) => (next.last_switch, next.round.shows_steps) = (is_on, is_on)
    :sit_at(piano) => next.sit_at(piano, seed)
    :scramble => next.scramble(seed)
  }

  next.take_stock()
  next
}

// Nothing is taken back. The medals are kept, and each round is either a new deal or goes on from
// the one that was at its piano. No second copy of a round is kept, to go back to.
spec fn may_follow(was: Progress, now: Progress, seed: Int) -> Bool {
  was.awards.all(award => now.awards.has(award))
    and (not has_one_round_each(was) or has_one_round_each(now))
    and comes_from(was, now.round, seed)
    and now.set_aside.all(round => comes_from(was, round, seed))
}

spec fn comes_from(was: Progress, round: Round, seed: Int) -> Bool {
  goes_on(was.round, round)
    or was.set_aside.any(earlier => goes_on(earlier, round))
    or round.game == Game(round.game.piano, seed)
}

spec fn goes_on(was: Round, now: Round) -> Bool {
  game.goes_on(was.game, now.game) and every aid: Aid { not was.aids.has(aid) or now.aids.has(aid) }
}

// Brings the record up to date after a move.
fn Progress.take_stock(edit self) {
  claim @round.game == old @round.game and @last_switch == old @last_switch
  claim @round.shows_steps == if @round.has_sounded() { some(old @shows_steps()) } else { none }

  // No medal is taken away. The new ones are just those that this round has won, at this piano.
  claim every award: Award {
    is_earned = award.piano == @round.game.piano and @round.medals().has(award.medal)
    @awards.has(award) == (old @awards.has(award) or is_earned)
  }

  // Step counts are help as soon as one is on show. No other help is added or forgotten.
  spec game = old @round.game
  spec sees_a_count = old @shows_steps() and match game.stage {
    :listening => game.entries.size > 0
    :turning(_) => true
    :finished(_) => false
  }

  claim every aid: Aid {
    @round.aids.has(aid) == (old @round.aids.has(aid) or (aid == :step_counts and sees_a_count))
  }

  @round = @round.with_setting(@last_switch)
  if @round.shows_steps == true { @round.use(:step_counts) }
  for medal in @round.medals() {
    award = Award { piano: @round.game.piano, medal }
    if not @awards.has(award) { @awards.push(award) }
  }
}

// Begins a new round at the same piano.
fn Progress.scramble(edit self, seed: Int) {
  claim identical(self, Progress {
    ..old self,
    round: Round { game: Game(old @round.game.piano, seed) },
  })

  @round = Round { game: Game(@round.game.piano, seed) }
}

// Goes back to the round that was left unfinished at this piano, or else begins one.
fn Progress.sit_at(edit self, piano: Piano, seed: Int) {
  spec left = old @round
  claim @round.game.piano == piano and @last_switch == old @last_switch
  claim if left.game.piano == piano { identical(self, old self) }
  claim if left.game.piano != piano {
    if any round in old @set_aside { round.game.piano == piano } {
      (old @set_aside).has(@round)
    } else {
      @round == Round { game: Game(piano, seed) }
    }
  }

  // No unfinished round is lost, and none is made up.
  claim every round in old @set_aside { @set_aside.has(round) or @round == round }
  claim if left.game.piano != piano and left.game.stage is not :finished(_) { @set_aside.has(left) }
  claim every round in @set_aside {
    old @set_aside.has(round) or (round == left and left.game.stage is not :finished(_))
  }

  claim if has_one_round_each(old self) { has_one_round_each(self) }

  if piano == @round.game.piano { return }
  if @round.game.stage is not :finished(_) { @set_aside.push(@round) }
  @round = take_up(edit @set_aside, piano, seed)
}

fn take_up(edit waiting: List<Round>, piano: Piano, seed: Int) -> Round {
  found = waiting.find_where(round => round.game.piano == piano)
  if found is some(at) { waiting.remove(at) } else { Round { game: Game(piano, seed) } }
}

// So no round can hide another that's waiting at the same piano.
spec fn has_one_round_each(progress: Progress) -> Bool {
  progress.set_aside.all_distinct(round => round.game.piano)
    and progress.set_aside.all(round => round.game.piano != progress.round.game.piano)
}
