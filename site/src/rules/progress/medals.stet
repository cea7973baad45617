// The three medals, and what wins or forfeits them.
part of progress

pub table Medal | title: Str | rule: Str {
  in_tune       | "In tune"  | "Put every key on its own string."
  on_par        | "On par"   | "Do it within par, with no hint and no peek."
  by_ear        | "By ear"   | "Do it with no step counts and no peek."
}

pub Medal is Json

pub data Award { piano: Piano, medal: Medal }
pub Award is Json

pub fn Round.medals(self) -> List<Medal> {
  claim result.has(:in_tune) == (@game.revealed_wiring() == @game.line)
  claim result.is_empty() or result.has(:in_tune)
  spec is_own_work = result.has(:in_tune) and not @aids.has(:peek)
  claim result.has(:on_par)
    == (is_own_work and not @aids.has(:hint) and @game.entries.size <= @game.piano.par)
  claim result.has(:by_ear) == (is_own_work and not @aids.has(:step_counts))

  if @game.revealed_wiring() != @game.line { return [] }
  [Medal.in_tune] + @at_stake()
}

// The medals that a right line would win besides In tune, and that a peek would forfeit. This
// doesn't look at the line, or naming them would tell the player whether it's right.
pub fn Round.at_stake(self) -> List<Medal> {
  claim not result.has(:in_tune)
  claim result.has(:on_par)
    == (not @aids.has(:peek) and not @aids.has(:hint) and @game.entries.size <= @game.piano.par)
  claim result.has(:by_ear) == (not @aids.has(:peek) and not @aids.has(:step_counts))

  if @aids.has(:peek) { return [] }
  var medals = List<Medal>()
  if @game.entries.size <= @game.piano.par and not @aids.has(:hint) { medals.push(:on_par) }
  if not @aids.has(:step_counts) { medals.push(:by_ear) }
  medals
}

// However a round goes on, a peek now can't be what loses it a medal that wasn't at stake.
pub proof fn a_peek_costs_only_what_is_at_stake(now: Round, later: Round, medal: Medal) {
  require goes_on(now, later) and later.medals().has(medal)
  claim now.at_stake().has(medal) or Round { ..later, aids: [:peek] }.medals().has(medal)
}

// No medal is taken away. The new ones are just those that this round has won, at this piano.
fn Progress.award_medals(edit self) {
  claim identical(self, Progress { ..old self, awards: @awards })
  claim every award: Award {
    is_earned = award.piano == @round.game.piano and @round.medals().has(award.medal)
    @awards.has(award) == (old @awards.has(award) or is_earned)
  }

  for medal in @round.medals() {
    award = Award { piano: @round.game.piano, medal }
    if not @awards.has(award) { @awards.push(award) }
  }
}

pub fn Progress.has_won(self, piano: Piano, medal: Medal) -> Bool {
  claim result == any award in @awards { award.piano == piano and award.medal == medal }

  @awards.has(Award { piano, medal })
}

// Whether a round has been begun by ear, and nothing has forfeited that medal.
spec fn is_by_ear(round: Round) -> Bool {
  round.has_sounded()
    and round.shows_steps == false
    and not round.aids.has(:step_counts)
    and not round.aids.has(:peek)
}
