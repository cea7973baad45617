// A piano's strings, and the ways that its keys can be matched with them.
//
// A pitch is a whole number of steps (semitones) above the lowest string. A key is its position on
// the keyboard, counted from 0.

// The pitch that's given to each key, in the keyboard's order.
pub type Arrangement = List<Int>

// The pitches of the strings. They're spaced alike from either end, so a set of intervals that
// fits one arrangement always fits its mirror image too.
pub data Scale { strings: List<Int> }
  where strings.size >= 2 and strings[0] == 0 and is_rising(strings) and is_symmetric(strings)

fn is_rising(strings: [Int]) -> Bool {
  every later in 0..strings.size {
    every earlier in 0..later { strings[earlier] < strings[later] }
  }
}

fn is_symmetric(strings: [Int]) -> Bool {
  strings.all(pitch => strings.has(strings[strings.size - 1] - pitch))
}

fn are_different(pitches: [Int]) -> Bool {
  every later in 0..pitches.size {
    every earlier in 0..later { pitches[earlier] != pitches[later] }
  }
}

pub fn Scale.size(self) -> Size { @strings.size }

pub fn Scale.top(self) -> Int { @strings[@strings.size - 1] }

// Whether each of these keys has a string, and no two have the same one.
pub fn Scale.has_room_for(self, pitches: [Int]) -> Bool {
  pitches.all(pitch => @strings.has(pitch)) and are_different(pitches)
}

pub fn Scale.is_arrangement(self, pitches: [Int]) -> Bool {
  pitches.size == @size() and @has_room_for(pitches)
}

// The same arrangement with high and low exchanged.
pub fn Scale.mirror(self, pitches: [Int]) -> Arrangement {
  claim result.size == pitches.size
  claim every key in 0..pitches.size { result[key] == @top() - pitches[key] }
  claim if @is_arrangement(pitches) { @is_arrangement(result) }

  pitches.map(pitch => @top() - pitch)
}

pub fn Scale.arrangements(self) -> List<Arrangement> {
  claim every pitches in result { @is_arrangement(pitches) }
  claim every pitches: Arrangement {
    if @is_arrangement(pitches) { result.has(pitches) }
  }

  @ways_to_place(@size())
}

// Every way to give strings to the first `count` keys.
fn Scale.ways_to_place(self, count: Size) -> List<Arrangement> {
  claim every pitches in result { pitches.size == count and @has_room_for(pitches) }
  claim every pitches: Arrangement {
    if pitches.size == count and @has_room_for(pitches) { result.has(pitches) }
  }

  if count == 0 { return [[]] }
  shorter = @ways_to_place(count - 1)
  var ways = List<Arrangement>()
  for at, placed in shorter {
    invariant every pitches in ways { pitches.size == count and @has_room_for(pitches) }
    invariant every done in shorter[..at] {
      every pitch in @strings { done.has(pitch) or ways.has(done + [pitch]) }
    }

    ways.append(@ways_to_extend(placed))
  }

  prove every pitches: Arrangement {
    if pitches.size == count and @has_room_for(pitches) { ways.has(pitches) }
  } by {
    prove shorter.has(pitches[..count - 1])
    prove pitches == pitches[..count - 1] + [pitches[count - 1]]
  }

  ways
}

// Every way to give the next key a string that's still free.
fn Scale.ways_to_extend(self, placed: [Int]) -> List<Arrangement> {
  proved require @has_room_for(placed)
  claim every pitches in result { pitches.size == placed.size + 1 and @has_room_for(pitches) }
  claim every pitch in @strings { placed.has(pitch) or result.has(placed + [pitch]) }

  var ways = List<Arrangement>()
  for pitch in @strings {
    if not placed.has(pitch) { ways.push(placed + [pitch]) }
  }

  ways
}
