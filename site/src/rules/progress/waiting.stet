// Changing pianos, and the unfinished rounds that wait at the others.
part of progress

// Goes back to the round that was left unfinished at this piano, or else begins one.
fn Progress.sit_at(edit self, piano: Piano, seed: Int) {
  spec left = old @round
  claim @round.game.piano == piano and @last_switch == old @last_switch
  claim if left.game.piano == piano { identical(self, old self) }
  claim if left.game.piano != piano {
    if any round in old @set_aside { round.game.piano == piano } {
      (old @set_aside).has(@round)
    } else {
      @round == Round { game: Game(piano, seed) }
    }
  }

  // No unfinished round is lost, and none is made up.
  claim every round in old @set_aside { @set_aside.has(round) or @round == round }
  claim if left.game.piano != piano and left.game.stage is not :finished(_) { @set_aside.has(left) }
  claim every round in @set_aside {
    old @set_aside.has(round) or (round == left and left.game.stage is not :finished(_))
  }

  claim if has_one_round_each(old self) { has_one_round_each(self) }

  if piano == @round.game.piano { return }
  if @round.game.stage is not :finished(_) { @set_aside.push(@round) }
  @round = take_up(edit @set_aside, piano, seed)
}

fn take_up(edit waiting: List<Round>, piano: Piano, seed: Int) -> Round {
  found = waiting.find_where(round => round.game.piano == piano)
  if found is some(at) { waiting.remove(at) } else { Round { game: Game(piano, seed) } }
}

// So no round can hide another that's waiting at the same piano.
spec fn has_one_round_each(progress: Progress) -> Bool {
  progress.set_aside.all_distinct(round => round.game.piano)
    and progress.set_aside.all(round => round.game.piano != progress.round.game.piano)
}
