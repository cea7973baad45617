// Whether a round shows step counts. It follows the switch until something sounds in it, and from
// then on it has a setting of its own.
part of progress

// Whether the round in hand has step counts on.
pub fn Progress.shows_steps(self) -> Bool { @round.shows_steps else @last_switch }

fn Round.has_sounded(self) -> Bool {
  claim result == (@game.entries.size > 0 or @game.stage != :listening)

  not @game.entries.is_empty() or @game.final_key() is not none
}

// A round that has sounded keeps its own setting, or takes this one if it has none yet.
pub fn Round.with_step_counts_settled(take self, is_on: Bool) -> Round {
  Round { ..self, shows_steps: if @has_sounded() { some(@shows_steps else is_on) } else { none } }
}

fn Progress.settle_step_counts(edit self) {
  claim @round.game == old @round.game and @round.aids == old @round.aids
  claim @last_switch == old @last_switch
  claim @round.shows_steps == if @round.has_sounded() { some(old @shows_steps()) } else { none }

  @round = @round.with_step_counts_settled(@last_switch)
}

// Step counts are help as soon as one is on show. No other help is added or forgotten.
fn Round.record_step_counts(edit self) {
  proved require has_step_counts_settled(self)
  claim @game == old @game and @shows_steps == old @shows_steps
  spec sees_a_count = old @shows_steps == true and match old @game.stage {
    :listening => old @game.entries.size > 0
    :turning(_) => true
    :finished(_) => false
  }

  claim every aid: Aid {
    @aids.has(aid) == (old @aids.has(aid) or (aid == :step_counts and sees_a_count))
  }

  if @shows_steps == true { @use(:step_counts) }
}

// A round has a setting of its own exactly when something has sounded in it.
pub spec fn has_step_counts_settled(round: Round) -> Bool {
  (round.shows_steps is not none) == round.has_sounded()
}

pub spec fn all_have_step_counts_settled(progress: Progress) -> Bool {
  has_step_counts_settled(progress.round)
    and progress.set_aside.all(round => has_step_counts_settled(round))
}

spec fn keeps_game_and_step_counts(now: Progress, round: Round) -> Bool {
  now.set_aside.has(round)
    or (now.round.game == round.game and now.round.shows_steps == round.shows_steps)
}
