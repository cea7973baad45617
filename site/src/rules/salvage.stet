// Reading the save. It's read a part at a time, so that damage to one part costs no other.
import json { Json, RawJson }
import ./pianos { Piano }
import ./progress { Award, Progress, Round }

// What could be read, which for a sound save is all of it. A round that couldn't is in `damaged`,
// by its piano if that much is legible.
pub data Remains {
  piano_in_hand: Piano?,
  rounds: List<Round>,
  damaged: List<Piano?>,
  awards: List<Award>,
  has_damaged_awards: Bool,
  last_switch: Bool?,
}

pub type Loss = everything | rounds(Int) | medals

// A Progress as it's saved, with each part left as text.
data Parts is Json {
  round: RawJson? = none,
  set_aside: RawJson? = none,
  awards: RawJson? = none,
  shows_steps: RawJson? = none,
}

// A round's text is asked two things that Round itself can't answer. Which piano is it at, whatever
// else is wrong with it?
data RoundLabel is Json { game: GameLabel }
data GameLabel is Json { piano: Piano }

// And has it all that every version has written? Round and Game give these fields defaults, which
// would hide their loss, and which `stet check` doesn't let a saved type drop.
data RoundChecklist is Json { game: GameChecklist, aids: List<RawJson> }
data GameChecklist is Json { entries: List<RawJson>, stage: RawJson }

// Where a round is in the save.
type Place = in_hand(saved_switch: Bool) | waiting

type ReadRound = sound(Round) | damaged(Piano?)

// Returns none if any part is damaged.
pub fn read_whole(text: Str) -> Progress? {
  claim if result is some(save) {
    progress.all_have_step_counts_settled(save) and save.rounds() == remains_of(text).rounds
  }

  claim if result is some(save) {
    json.try_decode<Progress>(text) is some(written)
      and save.awards == written.awards
      and save.last_switch == written.last_switch
  }

  Remains { rounds, damaged, has_damaged_awards, .. } = remains_of(text)
  if not damaged.is_empty() or has_damaged_awards { return none }

  // `stet check` guards earlier saves only for as long as a Progress is also read as itself.
  save = try json.try_decode<Progress>(text)

  // The first round is the one in hand, so none is dealt, and any seed will do.
  Progress.of_parts(rounds[0].game.piano, rounds, save.awards, save.last_switch, 0)
}

pub fn remains_of(text: Str) -> Remains {
  parts = json.try_decode<Parts>(text) else Parts {}
  last_switch = read<Bool>(parts.shows_steps)
  in_hand = read_round(parts.round, :in_hand(last_switch else false))
  rounds = [in_hand] + items(parts.set_aside).map(part => read_round(part, :waiting))
  awards = items(parts.awards).map(part => read<Award>(part))
  Remains {
    piano_in_hand: match in_hand {
      :sound(round) => round.game.piano
      :damaged(piano) => piano
    },
    rounds: rounds.filter_map(it => if it is :sound(round) { some(round) } else { none }),
    damaged: rounds.filter_map(it => if it is :damaged(piano) { some(piano) } else { none }),
    awards: awards.filter_map(award => award),
    has_damaged_awards: awards.any(award => award is none),
    last_switch,
  }
}

fn read<T: Json + Owned>(part: RawJson?) -> T? { json.try_decode<T>(try part?.text()) }

// A list that's missing, or isn't one, counts as one item that can't be read.
fn items(part: RawJson?) -> List<RawJson?> {
  list = read<List<RawJson>>(part) else return [none]
  list.map(item => some(item))
}

fn read_round(part: RawJson?, place: Place) -> ReadRound {
  if read<RoundChecklist>(part) is not none and read<Round>(part) is some(round) {
    return :sound(upgraded(round, place))
  }

  :damaged(read<RoundLabel>(part)?.game.piano)
}

// An earlier save has only the one step counts switch, which the round in hand keeps. A waiting
// round has counts on only if it has shown one.
fn upgraded(round: Round, place: Place) -> Round {
  claim progress.has_step_counts_settled(result)
  claim if progress.has_step_counts_settled(round) { result == round }

  round.with_step_counts_settled(match place {
    :in_hand(saved_switch) => saved_switch
    :waiting => round.aids.has(:step_counts)
  })
}

// `held` is what a tab that's already open has, which fills the gaps. `seed` deals a round if
// there's none for the piano in hand.
pub fn Remains.mend(self, held: Progress?, seed: Int) -> Progress {
  claim every award: Award {
    result.awards.has(award)
      == (@awards.has(award) or (held is some(own) and own.awards.has(award)))
  }

  claim every round in @rounds { result.has_round(round) }
  claim if @piano_in_hand is some(piano) { result.round.game.piano == piano }

  piano = @piano_in_hand else held?.round.game.piano else Piano.toy
  var rounds = copy @rounds, awards = List<Award>()
  if held is some(own) {
    awards = copy own.awards
    rounds += own.rounds().filter(round => {
      @has_gap_at(round.game.piano)
        and (round.game.piano == piano or round.game.stage is not :finished(_))
    })
  }

  awards += @awards.filter(award => not awards.has(award))
  Progress.of_parts(piano, rounds, awards, @last_switch else held?.last_switch else false, seed)
}

// A piano that simply has no round isn't a gap. Another tab may have finished the one that was
// there.
fn Remains.has_gap_at(self, piano: Piano) -> Bool {
  not @rounds.any(round => round.game.piano == piano)
    and @damaged.any(label => label is none or label == piano)
}

// What the player has to be told of. An open tab loses only the rounds that it never had.
pub fn Remains.losses(self, held: Progress?) -> List<Loss> {
  if held is none and @piano_in_hand is none and @rounds.is_empty() and @awards.is_empty() {
    return [:everything]
  }

  lost = @damaged.count(piano => match held {
    none => true
    some(own) => piano is not none and not own.rounds().any(round => round.game.piano == piano)
  })

  var losses = List<Loss>()
  if lost > 0 { losses.push(:rounds(lost)) }
  if held is none and @has_damaged_awards { losses.push(:medals) }
  losses
}
