// A piano's strings, and the ways that its keys can be matched with them. A key is known by its
// position on the keyboard, counted from 0.

// A whole number of steps (semitones) above the lowest string. A full-size piano has 88 strings.
pub type Pitch = Int where 0 <= it < 88

// The pitch that's given to each key, in the keyboard's order.
pub type Arrangement = List<Pitch>

// The pitches of the strings. They're spaced alike from either end, so a set of intervals that
// fits one arrangement always fits its mirror image too.
pub data Scale { strings: List<Pitch> }
  where strings.size >= 2 and strings[0] == 0 and is_rising(strings) and is_symmetric(strings)

fn is_rising(strings: [Pitch]) -> Bool {
  every later in 0..strings.size {
    every earlier in 0..later { strings[earlier] < strings[later] }
  }
}

fn is_symmetric(strings: [Pitch]) -> Bool {
  strings.all(pitch => strings.any(twin => pitch + twin == strings[strings.size - 1]))
}

fn are_different(pitches: [Pitch]) -> Bool {
  every later in 0..pitches.size {
    every earlier in 0..later { pitches[earlier] != pitches[later] }
  }
}

pub fn Scale.size(self) -> Size { @strings.size }

pub fn Scale.top(self) -> Pitch { @strings[@strings.size - 1] }

pub spec fn Scale.has_gap(self, steps: Int) -> Bool {
  steps > 0 and any low in @strings {
    any high in @strings { high - low == steps }
  }
}

// Every distance that there is between two strings, from the narrowest.
pub fn Scale.gaps(self) -> List<Int> {
  claim every steps: Int { result.has(steps) == @has_gap(steps) }

  var gaps = List<Int>()
  for steps in 1..=@top() {
    if @strings.any(low => @strings.any(high => high - low == steps)) { gaps.push(steps) }
  }

  gaps
}

// Whether each of these keys has a string, and no two have the same one.
pub fn Scale.has_room_for(self, pitches: [Pitch]) -> Bool {
  pitches.all(pitch => @strings.has(pitch)) and are_different(pitches)
}

pub fn Scale.is_arrangement(self, pitches: [Pitch]) -> Bool {
  pitches.size == @size() and @has_room_for(pitches)
}

// The key that an arrangement gives to a string. There always is one.
pub fn Scale.key_on(self, pitches: [Pitch], string: Pitch) -> Size {
  require @is_arrangement(pitches) and @strings.has(string)
  claim result < pitches.size and pitches[result] == string

  pitches.find(string) else panic("there are as many keys as strings, and no two share one")
}

pub proof fn every_string_has_a_key(scale: Scale, pitches: [Pitch]) {
  require scale.is_arrangement(pitches)
  claim every string in scale.strings { pitches.has(string) }

  pigeonhole(pitches, pitch => pitch, scale.strings)
}

// The same arrangement with high and low exchanged.
pub fn Scale.mirror(self, pitches: [Pitch]) -> Arrangement {
  require @is_arrangement(pitches)
  claim @is_arrangement(result)
  claim every key in 0..pitches.size { result[key] == @top() - pitches[key] }

  pitches.map(pitch => Pitch(@top() - pitch))
}

pub proof fn mirror_is_another_arrangement(scale: Scale, pitches: Arrangement) {
  require scale.is_arrangement(pitches)
  claim scale.mirror(pitches) != pitches and scale.mirror(scale.mirror(pitches)) == pitches
}

pub spec fn has_no_repeats(arrangements: [Arrangement]) -> Bool {
  arrangements.all_distinct(pitches => pitches)
}

pub fn Scale.arrangements(self) -> List<Arrangement> {
  claim every pitches in result { @is_arrangement(pitches) }
  claim every pitches: Arrangement {
    if @is_arrangement(pitches) { result.has(pitches) }
  }

  claim has_no_repeats(result)

  @ways_to_place(@size())
}

// Every way to give strings to the first `count` keys.
fn Scale.ways_to_place(self, count: Size) -> List<Arrangement> {
  claim every pitches in result { pitches.size == count and @has_room_for(pitches) }
  claim every pitches: Arrangement {
    if pitches.size == count and @has_room_for(pitches) { result.has(pitches) }
  }

  claim has_no_repeats(result)

  if count == 0 { return [[]] }
  shorter = @ways_to_place(count - 1)
  var ways = List<Arrangement>()
  for at, placed in shorter {
    invariant every pitches in ways { pitches.size == count and @has_room_for(pitches) }
    invariant every done in shorter[..at] {
      every pitch in @strings { done.has(pitch) or ways.has(done + [pitch]) }
    }

    invariant has_no_repeats(ways)
    invariant every pitches in ways { shorter[..at].has(pitches[..count - 1]) }

    ways.append(@ways_to_extend(placed))
  }

  prove every pitches: Arrangement {
    if pitches.size == count and @has_room_for(pitches) { ways.has(pitches) }
  } by {
    prove shorter.has(pitches[..count - 1])
  }

  ways
}

// Every way to give the next key a string that's still free.
fn Scale.ways_to_extend(self, placed: [Pitch]) -> List<Arrangement> {
  proved require @has_room_for(placed)
  claim every pitches in result { pitches.size == placed.size + 1 and @has_room_for(pitches) }
  claim every pitch in @strings { placed.has(pitch) or result.has(placed + [pitch]) }
  claim every pitches in result { pitches[..placed.size] == placed }
  claim has_no_repeats(result)

  var ways = List<Arrangement>()
  for at, pitch in @strings {
    invariant every pitches in ways { @strings[..at].has(pitches[placed.size]) }

    if not placed.has(pitch) { ways.push(placed + [pitch]) }
  }

  ways
}
