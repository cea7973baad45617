import ./evidence { Pair }
import ./game { wired }
import ./progress { Move }

// The School is in hand and the Toy waits, each with a pair heard.
fn two_rounds() -> Progress {
  pair = Pair.of_keys(0, 1)
  var played = Progress(wired(:toy, [4, 0, 6, 2]))
  for move in [Move.press(pair), :sit_at(:school), :show_steps(true), :press(pair)] {
    played = played.after(move, 0)
  }

  played
}

// This fails if Progress gains a field that `Progress.of_parts` leaves out.
test "whatever moves were made, the save reads back as it was written" (moves: List<Move>) {
  var played = two_rounds()
  for move in moves.filter(move => move is not :sit_at(:tavern | :chapel | :grand)) {
    played = played.after(move, 0)
  }

  expect read_whole(json.encode(played)) == played
}

test "a saved switch that's missing or null was off, and any other that isn't a Bool is damage" {
  save = json.encode(two_rounds()).strip_suffix(`,"shows_steps":true}`) else panic("it comes last")
  for ending in ["}", `,"shows_steps":null}`, `,"shows_steps": null }`] {
    expect read_whole(save + ending)?.last_switch == false
  }

  expect read_whole(save + `,"shows_steps":"yes"}`) is none
}

test "a round that has one of its names twice is damaged, but its piano is still known" {
  name = each("aids", "entries", "stage")
  (before, some(after)) = json.encode(two_rounds()).cut_text("\"{name}\"") else panic("it's saved")
  text = "{before}\"{name}\":[],\"{name}\"{after}"
  expect read_whole(text) is none
  expect remains_of(text).piano_in_hand == :school and remains_of(text).damaged == [some(:school)]
}
