// All that's kept between visits: a round for each piano that has been tried, and the medals.
import json { Json }
import ./game { Game }
import ./pianos { Piano }

pub type Aid = step_counts | hint | peek
pub Aid is Json

pub table Medal | title: Str | rule: Str {
  in_tune       | "In tune"  | "Put every key on its own string."
  on_par        | "On par"   | "Do it within par, with no hint and no peek."
  by_ear        | "By ear"   | "Do it with no step counts and no peek."
}

pub Medal is Json

pub data Round { game: Game, aids: List<Aid> = [] }
pub Round is Json

pub data Award { piano: Piano, medal: Medal }
pub Award is Json

pub data Progress {
  round: Round,
  set_aside: List<Round> = [],
  awards: List<Award> = [],
  shows_steps: Bool = false,
}

pub Progress is Json

// Once the wiring has been revealed, nothing counts as help.
pub fn Round.use(edit self, aid: Aid) {
  if @game.stage is not :finished(_) and not @aids.has(aid) { @aids.push(aid) }
}

pub fn Round.medals(self) -> List<Medal> {
  claim result.has(:in_tune) == (@game.revealed_wiring() == @game.line)
  claim result.is_empty() or result.has(:in_tune)

  if @game.revealed_wiring() != @game.line { return [] }
  var medals: List<Medal> = [:in_tune]
  if @aids.has(:peek) { return medals }
  if @game.entries.size <= @game.piano.par and not @aids.has(:hint) { medals.push(:on_par) }
  if not @aids.has(:step_counts) { medals.push(:by_ear) }
  medals
}

pub fn Progress.has_won(self, piano: Piano, medal: Medal) -> Bool {
  @awards.has(Award { piano, medal })
}

// Brings the record up to date. The page calls this after every change.
pub fn Progress.take_stock(edit self) {
  claim every award in old @awards { @awards.has(award) }

  has_a_count = not @round.game.entries.is_empty() or @round.game.final_key() is not none
  if @shows_steps and has_a_count { @round.use(:step_counts) }
  for medal in @round.medals() {
    award = Award { piano: @round.game.piano, medal }
    if not @awards.has(award) { @awards.push(award) }
  }
}

pub fn Progress.scramble(edit self, seed: Int) {
  @round = Round { game: Game(@round.game.piano, seed) }
}

// Goes back to the round that was left unfinished at this piano, or else begins one.
pub fn Progress.sit_at(edit self, piano: Piano, seed: Int) {
  if piano == @round.game.piano { return }
  if @round.game.stage is not :finished(_) { @set_aside.push(@round) }
  waiting = @set_aside.find_where(round => round.game.piano == piano)
  @round = if waiting is some(at) {
    @set_aside.remove(at)
  } else {
    Round { game: Game(piano, seed) }
  }
}
