# Reviews

The first review's questions 1 and 2, and the second's 1 to 3, have since been settled, and README.md
has the rules. The owner has said that the rest need no change.

## 2027-01-09, of 86e39e0

**No bug was found.**

### What was tried

All but par and what hints give away was tried on the built page, in Chromium.

- 12,000 random steps over all six pianos, against a model written for this review. It compared the
  notes that sounded, both counts, the marks, hints with and without a held key, grades, the switch and
  medals. They always agreed.
- Par, worked out afresh over every wiring. All six are right.
- What hints give away by ear. Pressing every pair in one order, and asking about every key each time,
  never pinned down a wiring of the Toy, School or Parlor from the hints alone.
- Double clicks and double taps on the dialogs' buttons, Final note and Play the tune, at five screen
  sizes. Holding Enter down, Caps Lock, and flipping or changing piano in the middle of a drag.
- Two tabs, reloads, storage that's full or refused, and saves that were cut short, empty or impossible.
- The Grand and the Chapel with all 28 pairs guessed, where no move that was timed took over 75 ms.
  Long guesses at widths of 320, 360 and 1280.

### For the owner to decide

Each of these was seen. None breaks SPEC.md, and README.md names all but the first.

1. **Should a key that's still under a finger count as held?** A key is held only once the finger or the
   mouse button comes up. On the Parlor of the ticket's case 2, keep a finger or the mouse down on Drop,
   and press H. The hint is Sun and Heart, not Drop and Heart, and it costs On par. Tapping Hint with a
   second finger does nothing. The ticket speaks of "the key under my finger", and a resting finger does
   count toward a pair.
2. **Should the page say why a hint leaves the held key out?** Wire the School 3, 10, 5, 0, 7. Hear Moon
   and Drop, and Sun and Heart. Hold Leaf, and press Hint. It says "Try Sun and Moon", while the desk
   still asks for a second key for Leaf. That looks like the fault in the ticket, and only How to play
   explains it. Following the hint without letting go of Leaf sounds Sun and Leaf.
3. **Should medals outlast a save that's cut short?** With its last nine characters gone, every round and
   medal is lost, though the medals' text is whole. The page says so, and keeps the text aside.
4. **Should Start over keep a round by ear?** Hear a pair by ear on the School, turn step counts on at the
   Toy, come back, and start over. The switch turns itself on, as decision 4 says, and the first pair
   then forfeits By ear.
5. **Does it matter that a round can come back without its peek or final note?** With storage full, peek,
   play the tune, read the wiring and reload. The same round is back, with no help recorded. A tab that
   has fallen behind does the same for a round that's then damaged, and says nothing.
6. **Does it matter that an old tab shortens guesses?** Guess "2 or 4", and press Flip in the page as it
   was at 825e595. The guess is now "2", with no warning.

## 2027-01-09, a second review, of a7b7165

**No bug was found.** The code is the same as in the review above, whose six questions still stand.

### What was tried

This looked where that review didn't. It was all on the built page, in Chromium, with touch emulated.

- The real sound, for 18 tunes on shuffled lines and for speakers and keys pressed in quick succession.
  The quick presses and a Toy tune were also tried at 16 and 96 kHz. Nothing clipped, and the highest
  peak was 0.81. After 1,500 notes and 120 replays of the tune, no audio node had leaked.
- Back, with and without the browser's page cache, after another tab had changed the switch. The browser
  never put the old setting back, so By ear was kept. A round and its medals outlasted a browser restart.
- Thirteen screen sizes from 320 by 568 to 1920 by 1080, with tablets and phones on their sides, for four
  pianos at each stage of a round. No button was covered, and nothing scrolled sideways. With par's
  worth of random pairs, no labels overlapped at six sizes from 280 wide.
- Two fingers on the line, a long press, a finger on a key as it's disabled, and drags that were made
  with the right button, dropped off the line or interrupted by How to play.
- The end of a round by keyboard alone, the number pad, AZERTY digits with Shift, and shortcuts with a
  modifier, inside a question, or after the focused Hint button is disabled.
- 2,200 deals of the Toy. All 22 wirings came up about equally often, and neither solved one did.
- A save of 555 characters, with each one changed in turn. The page always opened, and could be played.

### For the owner to decide

Each of these was seen. None breaks SPEC.md.

1. **Should won medals show in high contrast?** Win a medal at the Toy, and turn on forced colors, as
   Windows' contrast themes do. The Toy's tab has three empty rings, just like a piano with no medal, in
   both the dark theme and the light. Once the round is left, those rings are all that shows a medal.
2. **Should the page speak up when a name in the save is damaged?** Win the Toy's three medals, go on to
   another piano, change `"awards"` in the save to `"awardr"`, and reload. The medals are gone, with no
   message. Damage to `"set_aside"` loses the waiting rounds in the same way. Damage to `"entries"` or
   `"aids"` keeps the wiring, but forgets the pairs or a peek. Decision 5 has a damaged round dealt anew,
   and the page saying so. This isn't counted as a bug, since it took an edit by hand, and such a save
   looks like another version's. The next move keeps the old text under `scrambled-piano.replaced`.
3. **Should Peek say what it costs?** It's one click, with no question, and nothing by it names a cost.
   On a Toy that's been solved by ear within par, press Peek just before Play the tune. The round wins
   only In tune. Before the tune, only How to play gives that rule, while Start over and an early final
   note both ask first.
4. **Should a finished round wait, as an unfinished one does?** Finish the Parlor with some guesses
   misheard, click Tavern, and click Parlor. It's a new deal, and the grades, the wiring and the tune
   can't be got back. One arrow key on the pianos' tabs is enough to lose them. Medals are kept.
5. **Should a hint outlast a reload?** Take a hint, and reload. The notebook no longer names the pair,
   though nothing new was heard, and On par is still forfeited. Asking again costs nothing more.
