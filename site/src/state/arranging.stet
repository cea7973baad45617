// Moving keys about on the line.
import ../rules/evidence { Pair }
import ../rules/scale { Pitch }
import ./saved

// A key that has been picked up by a click, and is waiting for another to change places with.
pub var picked: Size? = none

var pointed: Size? = none

// The key that the player has picked up, or else is pointing at.
pub live of_interest = if @picked is none { @pointed } else { @picked }

pub fn pick(key: Size) {
  match @picked {
    none => @picked = key
    some(first) => swap(first, key)
  }
}

pub fn point_at(key: Size?) { @pointed = key }

pub fn put_down() { (@picked, @pointed) = (none, none) }

pub fn move_to(key: Size, string: Pitch) {
  swap(key, saved.piano.scale.key_on(saved.game.line, string))
}

// Moves a key to the next string up or down, if there is one.
pub fn nudge(key: Size, places: Int) {
  strings = saved.piano.scale.strings
  from = strings.find(saved.game.line[key]) else panic("every key is on a string")
  if strings.get(from + places) is some(string) { move_to(key, string) }
}

pub fn flip() {
  put_down()
  saved.change(:flip)
}

fn swap(one: Size, other: Size) {
  put_down()
  if one != other { saved.change(:swap(Pair.of_keys(one, other))) }
}
