// Keeping all that can be read of a damaged save.
import json { Json, RawJson }
import ./pianos { Piano }
import ./progress { Award, Progress, Round }

// What could be read. A round that couldn't is in `damaged`, by its piano if that much is legible.
pub data Remains {
  piano_in_hand: Piano?,
  rounds: List<Round>,
  damaged: List<Piano?>,
  awards: List<Award>,
  has_damaged_awards: Bool,
  last_switch: Bool?,
}

pub type Loss = everything | rounds(Int) | medals

// A Progress as it's saved, with each part left as text so that it can be read by itself.
data Parts is Json {
  round: RawJson? = none,
  set_aside: RawJson? = none,
  awards: RawJson? = none,
  shows_steps: RawJson? = none,
}

data RoundLabel is Json { game: GameLabel }
data GameLabel is Json { piano: Piano }

// Every version has written these fields. The saved types give them defaults, which would hide
// their loss, and which `stet check` doesn't let a saved type drop.
data WholeSave is Json { round: WholeRound, set_aside: List<WholeRound>, awards: List<RawJson> }
data WholeRound is Json { game: WholeGame, aids: List<RawJson> }
data WholeGame is Json { entries: List<RawJson>, stage: RawJson }

pub fn has_every_part(text: Str) -> Bool { json.try_decode<WholeSave>(text) is not none }

pub fn remains_of(text: Str) -> Remains {
  parts = json.try_decode<Parts>(text) else Parts {}
  last_switch = read<Bool>(parts.shows_steps)
  var rounds = List<Round>(), damaged = List<Piano?>()
  for at, part in [parts.round] + items(parts.set_aside) {
    match read_round(part) {
      some(round) if at == 0 => rounds.push(round.with_setting(last_switch else false))
      some(round) => rounds.push(round.with_waiting_setting())
      none => damaged.push(read<RoundLabel>(part)?.game.piano)
    }
  }

  awards = items(parts.awards).map(part => read<Award>(part))
  Remains {
    piano_in_hand: read<RoundLabel>(parts.round)?.game.piano,
    rounds,
    damaged,
    awards: awards.filter_map(award => award),
    has_damaged_awards: awards.any(award => award is none),
    last_switch,
  }
}

fn read<T: Json + Owned>(part: RawJson?) -> T? { json.try_decode<T>(try part?.text()) }

fn read_round(part: RawJson?) -> Round? {
  if read<WholeRound>(part) is none { none } else { read<Round>(part) }
}

// A list that's missing, or isn't one, counts as one item that can't be read.
fn items(part: RawJson?) -> List<RawJson?> {
  list = read<List<RawJson>>(part) else return [none]
  list.map(item => some(item))
}

// `held` is what a tab that's already open has, which fills the gaps. `seed` deals a round if
// there's none for the piano in hand.
pub fn Remains.mend(self, held: Progress?, seed: Int) -> Progress {
  claim every award: Award {
    result.awards.has(award)
      == (@awards.has(award) or (held is some(own) and own.awards.has(award)))
  }

  claim every round in @rounds { result.has_round(round) }
  claim if @piano_in_hand is some(piano) { result.round.game.piano == piano }

  piano = @piano_in_hand else held?.round.game.piano else Piano.toy
  var rounds = copy @rounds, awards = List<Award>()
  if held is some(own) {
    awards = copy own.awards
    rounds += own.rounds().filter(round => {
      @has_gap_at(round.game.piano)
        and (round.game.piano == piano or round.game.stage is not :finished(_))
    })
  }

  awards += @awards.filter(award => not awards.has(award))
  Progress.of_parts(piano, rounds, awards, @last_switch else held?.last_switch else false, seed)
}

// A piano that simply has no round isn't a gap. Another tab may have finished the one that was
// there.
fn Remains.has_gap_at(self, piano: Piano) -> Bool {
  not @rounds.any(round => round.game.piano == piano)
    and @damaged.any(label => label is none or label == piano)
}

// What the player has to be told of. An open tab loses only the rounds that it never had.
pub fn Remains.losses(self, held: Progress?) -> List<Loss> {
  if held is none and @piano_in_hand is none and @rounds.is_empty() and @awards.is_empty() {
    return [:everything]
  }

  lost = @damaged.count(piano => match held {
    none => true
    some(own) => piano is not none and not own.rounds().any(round => round.game.piano == piano)
  })

  var losses = List<Loss>()
  if lost > 0 { losses.push(:rounds(lost)) }
  if held is none and @has_damaged_awards { losses.push(:medals) }
  losses
}
