// The tunes, which are all traditional or long out of copyright.

pub table Tune     | title: Str                      | beat: Duration {
  hot_cross_buns   | "Hot Cross Buns"                | 230ms
  little_lamb      | "Mary Had a Little Lamb"        | 320ms
  twinkle          | "Twinkle, Twinkle, Little Star" | 340ms
  auld_lang_syne   | "Auld Lang Syne"                | 250ms
  scarborough_fair | "Scarborough Fair"              | 210ms
  bumblebee        | "Flight of the Bumblebee"       | 115ms
}

// `number` is a MIDI number, in which middle C is 60.
pub data WrittenNote { number: Int, beats: Int }

pub fn Tune.notes(self) -> List<WrittenNote> { score(self).words().list().map(read_note) }

// Capitals are the octave from middle C, and small letters are the one above. A note lasts one beat
// unless a colon says otherwise. The last two tunes have their endings changed to fit their pianos.
fn score(tune: Tune) -> Str {
  match tune {
    :hot_cross_buns => "E:2 D:2 C:4  E:2 D:2 C:4  C C C C D D D D  E:2 D:2 C:4"
    :little_lamb => "e d c d e e e:2  d d d:2 e g g:2  e d c d e e e e  d d e d c:4"
    :twinkle => """
      C C G G A A G:2  F F E E D D C:2  G G F F E E D:2  G G F F E E D:2
      C C G G A A G:2  F F E E D D C:4
      """
    :auld_lang_syne => """
      G:2  c:3 c c:2 e:2  d:3 c d:2 e:2  c:3 c e:2 g:2  a:6 a:2
      g:3 e e:2 c:2  d:3 c d:2 e:2  c:3 A A:2 G:2  c:6
      """
    :scarborough_fair => """
      D:4 D:2  A:4 A:2  E:3 F E:2  D:8 A:2 c:2  d:4 c:2  A:2 B:2 G:2  A:10 d:2
      d:4 d:2  c:4 A:2  A:2 G:2 F:2  E:6  D:4 A:2  G:4 F:2  E:2 D:2 E:2  D:6
      """
    :bumblebee => """
      e d# d c# c f e d#  e d# d c# c c# d d#  e d# d c# c f e d#  e d# d c# c c# d d#
      e d# d c# d c# c B  c c# d d# e f e d#  e d# d c# d c# c B  c c# d d# e f f# f  e:6
      """
  }
}

const middle_c = 60
const note_names = "C C# D D# E F F# G G# A A# B c c# d d# e f f# g g# a"

fn read_note(word: Str) -> WrittenNote {
  (name, length) = word.cut(':')
  steps = note_names.words().list().find(name) else panic("a score has an unknown note")
  beats = (length else "1").to_int() else panic("a score has an unreadable length")
  WrittenNote { number: middle_c + steps, beats }
}

expect read_note("C") == WrittenNote { number: 60, beats: 1 }
expect read_note("A:2") == WrittenNote { number: 69, beats: 2 }
expect read_note("f#:10") == WrittenNote { number: 78, beats: 10 }
