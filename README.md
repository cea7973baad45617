# The Scrambled Piano

A listening puzzle in a web page. A piano's keys are wired to the wrong strings, and it won't play
them singly. Two keys together sound only the gap between their notes, from one fixed bass note.

1. **Press pairs of keys.** Judge each gap by ear and pencil in a guess, or turn on step counts.
2. **Arrange your line.** Swap keys until every pair is the right distance apart. The notebook gives a
   hint if you ask, for the key that you're holding if there is one. It counts the arrangements that fit
   your guesses, or with step counts on or in a peek, those that are really left.
3. **Take the final note.** One key sounds alone. Flip your line if it's the wrong way round.
4. **Play the tune.** The piano uses your line, right or wrong.

There are six pianos, of four to eight keys, each with a tune and three medals. Rounds and medals are
kept in the browser. All the sound is synthesized by the page.

    stet run --watch    # serves it at http://127.0.0.1:8080
    stet test           # needs Chromium for some of the tests
    stet test --scripts # also measures the real sound and high contrast, and needs Python 3.11
    stet prove
    stet release        # writes the site to site/dist

It's written in Stet, whose pages are experimental. It has been tried only in Chromium.

## The owner's decisions

1. **A piano never starts solved,** or solved in the mirror. An interval is "determined" when the ruler
   and what was heard determine it, so the notebook and the hints don't use how a piano is dealt.
2. **By ear, the notebook gives no true count** of the arrangements until the round is over, since that
   would give the intervals away. Peek shows it while it's open, and costs On par and By ear.
3. **The choice of final note may reveal that the low key is the middle string.**
4. **Each round has its own step counts setting,** once a pair or the final note has sounded in it. The
   switch shows and changes the setting of the round in hand. A round in which nothing has sounded
   follows the last use of the switch.
5. **A damaged round is dropped alone.** The medals and the other rounds are kept, its piano is dealt
   anew, and the page says so. A save that lacks its medals or its waiting rounds is damaged, and so is
   a round that lacks its pairs, its stage or its recorded help.

These must always hold:

- Once a round has been begun by ear, only turning on its own switch, or peeking in it, forfeits By ear.
- By ear, without a hint or a peek, nothing that's shown before the round is over depends on the wiring,
  except whether another pair could tell the player more, and which key gives the final note.
- No peek forfeits a medal unless the player has just agreed to lose that medal in that round.
- A medal that has been won stays won for as long as the saved medals can be read.
- The count by ear is exactly the arrangements that fit the guesses, and includes each one's mirror
  image. If every guess has its true number, the page never says that they clash.
- If the guesses clash and just one is misheard, that pair is marked.
- That count, the marks and the sound of a tried number never depend on the wiring. With no pair heard,
  nothing sounds before the final note.
- A hint never suggests a pair whose interval is already determined, whichever key is held.
- With no key held, Hint suggests the best pair of all, as it did before it took notice of a held key.
- Straight after a hint, no key outside the hinted pair is held.
- A hint for a held key costs just what any hint costs.
- Asking for a hint sounds nothing, and adds no pair to the notebook.

## Hints

- **With a piano key held,** Hint and its shortcut suggest that key's best partner: the one whose true
  interval with it should leave the fewest arrangements. A tie goes to the partner that's furthest left.
  The key stays held. A key that's picked up on the line isn't held.
- **If all the held key's intervals are determined,** it has no partner to suggest, so the hint is the
  one for no key held, at the usual cost. Refusing for free would tell a player by ear about the wiring.
  The key is let go, and the notebook says that it has nothing more to tell, until that hint goes or
  another is asked for.
- **If no key is held, and just one is down** under the mouse or a finger, Hint takes that key as held,
  whether it's asked for by the shortcut or by a second finger's tap. A pinch asks for no hint, and a key
  that the mouse has slid off isn't down.
- **That key is held when it comes up, unless the hint left it out.** A key that was already held comes
  first. If it stays held, a click that ends on another key still sounds the two, hinted or not.
- **While either key of a hinted pair is held,** the music desk names the other.
- **Letting go, or holding another key, doesn't change a hint.** Asking again goes by the key that's held
  then, and a hint goes once something new is heard.
- **Par goes by the hints for no key held.** Following a held key's hints can take more pairs.

## Peeking

- **Peek asks first if it would forfeit On par or By ear,** and names just those that the round could
  still win. That goes by the recorded help and the pairs heard against par, and never by the line.
  Otherwise it opens at once. Hide and Hint never ask.
- **Declining shows nothing and costs nothing.** The question goes if another tab changes the save.

## Playing by ear

- **Trying and pencilling are separate.** For a pair that's been heard, any gap that the piano has can
  be tried. It sounds from the bass, and changes nothing. Pencilling is silent.
- **A guess may have several numbers,** and a line agrees with it if its gap is any of them. One or all
  can be rubbed out. Guesses are saved with their round, and can't change after the final note.
- **The notebook counts the arrangements that fit the guesses,** face down, while step counts are off
  and the round isn't over. A pair with no guess rules nothing out, and nor does the final note.
- **If none fits, the guesses clash,** and the notebook and the music desk say so. A pair is marked if
  rubbing out its whole guess, alone, would let some arrangement fit. If there's no such pair, the page
  says that at least two guesses are wrong.
- **The final note's warning** gives the first of these that applies: the guesses clash; another pair
  could tell more; more than two arrangements fit the guesses; the line isn't matched to every pair.
  The page invites the note only when there's no warning. With step counts on, guesses play no part.
- **None of this is help.** It costs no medal, and hints and Peek still go by the true intervals.
- **Once the round is over,** each guess is shown with its pair's true count, and each can be heard. It's
  *right* if it's the true number alone, *unsure* if it has that among others, and *misheard* if it lacks
  it. The three totals are given, unless no guess was made.
- **Up to par, no arc's label covers another.** Beyond par, at least the current pair's can be read.
- **On a 1280 by 800 screen,** Hint and the count stay in view however many pairs there are.

## The rules, and what's proved

A *move* is any change to the save, such as hearing a pair, swapping two keys or changing pianos. The
*wiring* is the string that each key really plays.

### Of the whole page

These cover every control, including one that's added later. They're in app.stet and package.stet,
and rest on Stet's experimental model of how a page runs.

- Until the final note, only the piano's gaps can sound, always from the bass, and nothing sounds until
  a pair has been heard. From the final note until the tune, that note and the two end strings can
  sound too.
- Nothing else can use the speaker or Web Audio.
- Hearing a new pair, taking the final note and ending the round are each done in one place, so no
  other code can try them on a copy of the game.
- No control can put an earlier save back. Unless a damaged save is being mended, all that's stored is
  the newest save after one move.
- No move takes a medal away. Unless it deals a new round, no move takes back a pair, the final note or
  recorded help, or changes a guess after the final note.
- No control can record a peek while On par or By ear is at stake, unless Peek's question has just been
  answered yes about a round that's identical to the saved one. The question's words, and that nothing
  is shown without a recorded peek, are only tested.
- Only the code that saves can use the browser's storage, or call json's usual readers and writers. So
  a control can't use those to get at the wiring.

Here is where they stop:

- **A round could still be thrown away.** The claims allow a new deal after a move such as Flip. Only
  tests check that a round is dealt anew just when the player asks.
- **A game can still be turned into JSON,** since it has to be saved. package.stet lists the functions
  that do that by name, so one that it doesn't list, such as another library's, would get past it. So
  would a change to state/saved.stet or rules/game.stet that handed the wiring out. Such code could
  show a key's pitch, or play it as a tried number. Only secrets.tests would notice, which
  presses every shortcut and control on a Toy and on its mirror image, with one pair heard or none.
- **The save can be changed from outside the page.** A player who puts an old copy of it back by hand
  gets that round back. A tab that has fallen behind does the same for a round that's then damaged,
  since it fills the gap with the copy that it has.
- **state/saved.stet is trusted** to read the newest save, and to mend only one that's damaged.

### Of the rules

These are proved of the functions in site/src/rules, for calls that return. That each control and move
calls the right one with the right values, and that the page shows and plays its answer, is only tested.

| Rule | Where |
|-|-|
| Each key owns a different whole-number pitch, both in the piano and on the line. The wiring never changes during a round. | `Game` |
| A piano never starts solved, or solved in the mirror. | `Game.new` |
| Every interval is the exact distance between its two keys' pitches. | `Game.evidence` |
| A pair that has been heard sounds the bass, and the note that's its interval above that. The final note is its key's real string. Either can always be heard again. | `requests.answer` |
| A number can be tried exactly when a pair has been heard and the piano has that gap. It sounds that far above the bass, on no key. | `requests.answer` |
| Until the round is over, sounds and lit keys tell nothing of the wiring beyond the intervals heard and the final note. | `gives_away_only_the_evidence` |
| A pair is written down once, and never changed or dropped. A guess changes only its own pair's guess. | `Game`, `Game.pencil_in` |
| Pencilling a number in, or rubbing it out, leaves the guess's other numbers alone. A line agrees with a guess exactly when its gap is one of them. | `guess.toggled`, `Reading.match_with_line` |
| A guess records no hint or peek, adds no pair, and doesn't forfeit By ear. | `Progress.after` |
| The final note is the key at the line's low end, or at its high end if the first is the middle string. | `Game.take_final_note` |
| After it, the round has no second final note, no new pair and no change of guess, and the line can only be flipped. After the tune, it can't even be flipped. | `Game` |
| The notebook has every arrangement that fits what was heard, once each, and no other. So its count is exact. | `Notebook`, `Evidence.fits` |
| Until the final note, it has the mirror image of each one too, and half as many mirror pairs as arrangements. | `keeps_both_mirror_images`, `one_of_each_twin` |
| The notebook always has the true wiring. The final note always rules out that wiring's mirror image. | `final_note_settles_the_direction` |
| A hint is a pair that could still sound two ways, so its interval is never determined, even by elimination. There's a hint whenever there's such a pair. Both hold whichever key is held. | `hints.suggest` |
| The hint is the pair that should leave the fewest arrangements. It's one of the held key's pairs, unless those are all determined. A tie goes to the leftmost partner, or otherwise to the pair whose right key, and then left key, is furthest left. | `hints.suggest`, `doubt_after` |
| Taking a hint leaves the pairs, guesses and line alone. Until the round is over it's recorded as a hint, and never as a peek, whichever key is held. | `Progress.after` |
| Before the final note, the hints run out exactly when only an arrangement and its mirror image are left, whichever key is held. | `Notebook.has_only_twins`, `hints_last_until_only_twins_are_left` |
| By ear, the numbers beside a pair are the player's own guess, and not its true count. | `readings.of_game` |
| The count by ear has every arrangement that fits the guesses, once each, and no other. It has each one's mirror image. | `Reasoning`, `counts_each_mirror_image` |
| A pair is marked exactly when no arrangement fits, and one would without that pair's guess. So the count and the marks follow from the strings and the guesses alone. | `Reasoning`, `Game.guesses` |
| If every guess has its true number, there's no clash and no mark. If there's a clash and just one is misheard, that pair is marked. | `true_guesses_never_clash`, `one_misheard_pair_is_marked` |
| No guess is graded until the round is over. Then each is right, unsure or misheard exactly by its rule. Adding them up is only tested. | `hindsight.grades` |
| Arcs' labels that find room are laid out apart. That they all find room up to par, and don't overlap as drawn, is only tested. | `labels.lay_out` |
| Each note of the tune is played on the key that the line has for it, and sounds that key's real string. | `requests.answer` |
| As the tune is worked out, each note has its written length, and begins as the last one ends. That it's played with that timing is only tested. | `recital.perform`, `phrases.tune` |
| A round is in tune exactly when the line is the wiring, and upside down exactly when it's the mirror image. Otherwise the misplaced keys are counted exactly. | `recital.judge` |
| A finished round wins each medal exactly when that medal's rule is met, going by the help that was recorded. That a peek is recorded, and that no hint is recorded unasked, is only tested. | `Round.medals` |
| On par and By ear are each at stake exactly when the recorded help and the pairs heard still allow it. A peek can cost no other medal, however the round goes on. | `Round.at_stake`, `a_peek_costs_only_what_is_at_stake` |
| The medals that are added are just those that the round won, at its own piano. No move takes one away. | `Progress.after` |
| After any move, each round is a new deal, or goes on from the one that was at its piano with nothing taken back. | `Progress.after`, `game.goes_on` |
| The step counts switch sets the round in hand. A round follows the switch until something sounds in it, and then keeps its own setting. That this holds for an earlier or a mended save is only tested. | `Progress.after` |
| A round that's begun by ear forfeits By ear only if its own switch is turned on, or the player peeks in it. | `Progress.after` |
| Mending a damaged save keeps every round and medal that was read from it, and makes up no medal. Reading them is only tested. | `Remains.mend` |
| An unfinished round waits unchanged while the player is at another piano, and is given back. Scrambling replaces only the round in hand. | `Progress`, `Progress.sit_at`, `Progress.scramble` |

## What's checked as it runs

A saved round is checked against `Game`'s claims about its wiring, line, pairs and final note as it's
read, and is dropped if it fails. The medals, the waiting rounds and each round's pairs, stage and
recorded help have to be there, since every version has written them.

**Damage that leaves what looks like a good save isn't noticed,** and the page says nothing of it:

- A missing guess reads as no guess, and one that has lost its other numbers reads as a shorter guess.
- A round that has lost its step counts setting opens as one in an earlier save does. If the switch's
  last use is missing, it was off.
- A medal, waiting round, pair or record of help that's cut cleanly out of its list is just gone, and a
  value that's changed to another possible one is believed.

When a whole list is missing, the page can't tell what was in it. It says that a round, or some medals,
were lost, even if there were more rounds or none.

## What's only tested

- **The real sound.** site/test/speaker.py plays the built page in Chromium and measures what reaches
  the output. Every gap and string of every piano is at its pitch, to about a tenth of a step. Hot Cross
  Buns keeps time, notes end, a stop silences, and no interval or tune that it plays clips. It records
  offline, so it can't tell whether a device lets the page make a sound.
- **All that the page shows,** and that each control asks for the right thing. These tests hear notes
  through a fake speaker. whole_rounds.tests plays drawn rounds on the School piano against a plain
  model, guesses and hints included, and checks that a wiring and its mirror image look alike until the
  final note.
- That by ear, nothing that's shown depends on the wiring, apart from the two exceptions above.
  secrets.tests compares every Toy wiring and 18 of the School's.
- That up to par every arc's label has room, for every choice of arcs on every piano. Chromium measures
  one crowded choice for each piano, at widths of 360 and 1280, and that Hint and the count stay in view.
- The order of the final note's warnings, and that a guess in an earlier save carries over.
- That the page records each hint and peek, and that Hint is off just when the hints have run out.
- That Hint goes by the key that was held or down when it was pressed, keeps that key held or lets it go
  with a reason, and sounds nothing, and that the desk names the partner. Touch is emulated.
- That Peek asks just when a medal is at stake and names it, and that declining changes nothing.
- **High contrast.** site/test/contrast.py forces colors in Chromium's dark and light themes, and measures
  the pixels of the tabs, the medals and what's pressed. It hasn't been tried in Windows itself.
- The step counts that an earlier save opens with. The round in hand keeps the saved switch, and a
  waiting round that has sounded has them on only if it has shown one.
- What the sounds for comparison are, and the keys and the written tune once the round is over.
- Par is the most pairs that following the hints can take, with no key held. The test tries every wiring
  of each piano.
- A tune leaves out at most one of its piano's strings, so any wrong line is heard to be wrong.
- That deals vary, and that dealing, hinting and playing a tune never panic.
- Which parts of a damaged save can be read, what the page says of the rest, and that the old text is
  kept aside. Each name in a real save is damaged in turn, but for the three that a good save can lack.
- Saving, and playing in two tabs. Every control and shortcut is tried from a tab that has fallen behind.
- Pressing keys with several fingers, and holding a shortcut down.

Nothing checks that the tunes are written down correctly.

## Choices that the brief left open

- **The strings' pitches are shown,** on the line's ruler, and only their keys are secret. Each
  piano's scale is spaced alike from either end, so that a mirror image is a real possibility.
- **The piano chooses the final note.** It's the key at the line's low end, unless that's really the
  middle string, which would settle nothing. Then it's the key at the high end. It can be replayed.
  The notebook uses the note's pitch, and draws nothing from which end was chosen.
- **The final note can be taken early,** after a warning.
- **The notebook goes only by what was heard,** so it counts the two solved arrangements, which are
  never dealt, until an interval rules them out.
- **A pair's keys can be pressed in turn, or with two fingers at once.** Those sound as one finger
  lifts, so a pinch spends no pair. Three fingers sound nothing.
- **Numbers are tried on the music desk,** so only with step counts off and before the final note.
- **An open peek shows the true count in place of the guesses' count.** A clash and its marks stay.
- **An arc shows at most two of a guess's numbers,** as in "4/5 ✓" or "4/… ✗", and the notebook has them
  all. Beyond par, a label with no room is shown only while its pair is current, or one of its keys is
  pointed at or picked up.
- **A tab that still has the page from before guesses had several numbers** can read the save, but sees
  only each guess's lowest number, and drops the others if it saves.
- **A pair counts against par once,** however often it's heard.
- **In high contrast,** the chosen tab and a pencilled number take the theme's highlight, and a won medal
  is filled in.
- **Once the round is over,** the wiring is shown and the keys play singly.
- **Tabs share one save.** In a tab that has fallen behind, such as one that was frozen, a control
  that would change the save only brings the tab up to date.
- **A damaged save is mended as the page opens,** and its old text is kept under
  `scrambled-piano.unread`. A medal that can't be read is dropped alone, as a round is. If the round in
  hand doesn't even name its piano, the page opens at the Toy. If nothing can be read, as when the text
  isn't JSON, the page begins afresh. The message stays until it's dismissed or the page is reloaded.
- **A tab that's already open** mends a damaged save at its next move that changes anything, and fills
  the gaps from what it has. So it speaks only of a round that it never had.
- The wiring is in the browser's storage, where a determined player can read it.
- If the browser can't save, the page says so and play goes on. A reload then goes back to the last save.

## The code

In site/src, rules/ is the game, with no page in it. sound/ is the synthesizer, state/ is what the
page remembers, and views/ is what it draws. A control gets a sound by passing a `Request` to
`playback.play`, and changes the save by passing a `Move` to `saved.change`. saved/ records the
layout of what's kept in the browser.

The page uses Stet's look, icons, tabs, dialog, toasts, shortcuts and extra/sortable/dragging. It
leaves out extra/sortable's list, which shifts every row between two places, because here two keys swap
and the rest must stay on their unevenly spaced strings. It leaves out extra/data_table, because the
notebook's pairs are a short list of buttons in the order that they were heard.
