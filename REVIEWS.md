# Reviews

## 2027-01-09, of 86e39e0

**No bug was found.**

### What was tried

All but par and what hints give away was tried on the built page, in Chromium.

- 12,000 random steps over all six pianos, against a model written for this review. It compared the
  notes that sounded, both counts, the marks, hints with and without a held key, grades, the switch and
  medals. They always agreed.
- Par, worked out afresh over every wiring. All six are right.
- What hints give away by ear. Pressing every pair in one order, and asking about every key each time,
  never pinned down a wiring of the Toy, School or Parlor from the hints alone.
- Double clicks and double taps on the dialogs' buttons, Final note and Play the tune, at five screen
  sizes. Holding Enter down, Caps Lock, and flipping or changing piano in the middle of a drag.
- Two tabs, reloads, storage that's full or refused, and saves that were cut short, empty or impossible.
- The Grand and the Chapel with all 28 pairs guessed, where no move that was timed took over 75 ms.
  Long guesses at widths of 320, 360 and 1280.

### For the owner to decide

Each of these was seen. None breaks SPEC.md, and README.md names all but the first.

1. **Should a key that's still under a finger count as held?** A key is held only once the finger or the
   mouse button comes up. On the Parlor of the ticket's case 2, keep a finger or the mouse down on Drop,
   and press H. The hint is Sun and Heart, not Drop and Heart, and it costs On par. Tapping Hint with a
   second finger does nothing. The ticket speaks of "the key under my finger", and a resting finger does
   count toward a pair.
2. **Should the page say why a hint leaves the held key out?** Wire the School 3, 10, 5, 0, 7. Hear Moon
   and Drop, and Sun and Heart. Hold Leaf, and press Hint. It says "Try Sun and Moon", while the desk
   still asks for a second key for Leaf. That looks like the fault in the ticket, and only How to play
   explains it. Following the hint without letting go of Leaf sounds Sun and Leaf.
3. **Should medals outlast a save that's cut short?** With its last nine characters gone, every round and
   medal is lost, though the medals' text is whole. The page says so, and keeps the text aside.
4. **Should Start over keep a round by ear?** Hear a pair by ear on the School, turn step counts on at the
   Toy, come back, and start over. The switch turns itself on, as decision 4 says, and the first pair
   then forfeits By ear.
5. **Does it matter that a round can come back without its peek or final note?** With storage full, peek,
   play the tune, read the wiring and reload. The same round is back, with no help recorded. A tab that
   has fallen behind does the same for a round that's then damaged, and says nothing.
6. **Does it matter that an old tab shortens guesses?** Guess "2 or 4", and press Flip in the page as it
   was at 825e595. The guess is now "2", with no warning.
