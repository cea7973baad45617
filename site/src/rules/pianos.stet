// The six pianos, from the easiest to the hardest.
import json { Json }
import ./scale { Scale }
import ./tunes { Tune }

// `lowest_note` is a MIDI number, in which middle C is 60. `par` is the most pairs that following
// the hints for no held key can take, however the piano is wired.
pub table Piano | title: Str | scale: Scale                                  | lowest_note: Int | par: Int | tune: Tune {
  toy           | "Toy"      | Scale { strings: [0, 2, 4, 6] }               | 60               | 4        | :hot_cross_buns
  school        | "School"   | Scale { strings: [0, 3, 5, 7, 10] }           | 69               | 4        | :little_lamb
  parlor        | "Parlor"   | Scale { strings: [0, 2, 4, 5, 7, 9] }         | 60               | 5        | :twinkle
  tavern        | "Tavern"   | Scale { strings: [0, 2, 5, 7, 9, 12, 14] }    | 67               | 6        | :auld_lang_syne
  chapel        | "Chapel"   | Scale { strings: [0, 2, 3, 5, 7, 9, 10, 12] } | 62               | 7        | :scarborough_fair
  grand         | "Grand"    | Scale { strings: [0, 1, 2, 3, 4, 5, 6, 7] }   | 71               | 9        | :bumblebee
}

pub Piano is Json

pub fn Piano.next(self) -> Piano? { Piano.all.get(Int(self) + 1) }
