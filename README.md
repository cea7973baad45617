# The Scrambled Piano

The Scrambled Piano is a listening puzzle in a web page. A piano's keys are wired to the wrong
strings, and it won't play them singly. Two keys together sound only the gap between their notes,
from one fixed bass note. You judge those gaps by ear or read them as step counts, and put the keys
in order on a line. One final note settles the direction, and the piano plays a tune on your line.

There are six pianos, of four to eight keys, and each has a tune and three medals. The browser keeps
your rounds and medals.

## Running it

The page is written in Stet, whose pages are experimental, and it has been tried only in Chromium.
Run this in the project's folder, and open http://127.0.0.1:8080.

    stet run --watch

## A first round

A first visit opens the Toy, which has four keys. These steps win it however it was dealt.

1. Turn on **Show step counts**.
2. Press **Hint**, and then the two piano keys that it names. Repeat that until the notebook says
   "No other pair can tell you more." It takes at most four pairs.
3. Press **Peek**. The notebook shows the two arrangements that are left, which are mirror images.
4. Under "Your line", click two keys to swap them, until they're in the order of the left-hand
   arrangement. Every arc now has a ✓.
5. Press **Final note**. The music desk says which step that key is really at, and where your line
   has it. If those differ, press **Flip**.
6. Press **Play the tune**. You hear Hot Cross Buns, and win the In tune medal.

The other two medals are for doing it with less help.

## What's proved, and what's only tested

**The game's rules are proved.** Intervals, counts and hints are exact, the final note settles the
direction, and medals go by the help that was recorded. These proofs are of the functions in
site/src/rules, for calls that return. That dealing, hinting and playing a tune never panic is
tested.

**A few things are proved of every control,** even one that's added later. None can sound a key
alone too early, put an earlier save back, or record a peek that costs a medal without a yes. These
proofs rest on Stet's experimental model of how a page runs.

**The rest is only tested.** That includes all that the page shows, the real sound, which key is
held, reading a save, that deals vary, and that each control and move calls the right rule with the
right values. Nothing checks that the tunes are written down correctly.

    stet prove          # proves the claims
    stet test           # needs Chromium for some of the tests
    stet test --scripts # also tries the built page, and needs Python 3.11
    stet release        # writes the site to site/dist

Below, a name in parentheses says where the sentence before it is proved. A sentence without one is
at most tested. The *wiring* is the string that each key really plays, and a *move* is any change to
the save. A round is *by ear* while its step counts are off, and it's *over* once its tune has
begun.

## What must always hold

The first seven are the brief's, from SPEC.md.

1. The page synthesizes all its own sound.
2. Each key owns a different whole-number pitch, in the piano and on the line, and the wiring never
   changes during a round (`Game`).
3. Every interval is the exact distance between its two keys' pitches (`Game.evidence`). A pair
   sounds the bass, and the note that's its interval above that (`requests.answer`).
4. Until the final note only the piano's gaps can sound, always from the bass, and nothing sounds
   until a pair has been heard (app.stet). From then until the tune, that note and the two end
   strings can sound too (app.stet).
5. The notebook always has the true wiring, and the final note always rules out its mirror image
   (`final_note_settles_the_direction`). Until then it has the mirror image of each of its
   arrangements (`keeps_both_mirror_images`).
6. Each note of the tune is played on the key that the line has for it, right or wrong, and sounds
   that key's real string (`requests.answer`).
7. A hint never suggests a pair whose interval is already determined, even by elimination, whichever
   key is held (`hints.suggest`).
8. With no key held, Hint suggests the best pair of all (`hints.suggest`).
9. Straight after a hint, no key outside the hinted pair is held.
10. A hint for a held key costs just what any hint costs. Asking for a hint sounds nothing. It
    leaves the pairs, the guesses and the line alone (`Progress.after`).
11. Until the round is over, sounds and lit keys tell nothing of the wiring beyond the intervals
    heard and the final note (`gives_away_only_the_evidence`).
12. By ear, without a hint or a peek, nothing that's shown before the round is over depends on the
    wiring, except whether another pair could tell the player more, and which key gives the final
    note.
13. The count by ear is exactly the arrangements that fit the guesses, and includes each one's
    mirror image (`Reasoning`, `counts_each_mirror_image`).
14. If every guess has its true number, the guesses never clash (`true_guesses_never_clash`), and
    the page never says that they do. If they clash and just one is misheard, that pair is marked
    (`one_misheard_pair_is_marked`).
15. The count by ear, the marks and the sound of a tried number never depend on the wiring
    (`Reasoning`, `Game.guesses`, `requests.answer`).
16. Once a round has been begun by ear, only turning on its own switch, or peeking in it, forfeits
    By ear (`Progress.after`).
17. No peek forfeits a medal unless the player has just agreed to lose that medal in that round
    (app.stet, `a_peek_costs_only_what_is_at_stake`). The question's words are only tested.
18. A medal that has been won stays won for as long as the saved medals can be read. No move takes
    one away (`Progress.after`).
19. No control can put an earlier save back: unless a damaged save is being mended, all that's
    stored is the newest save after one move (app.stet). Unless it deals a new round, no move takes
    back a pair, the final note or recorded help (`Progress.after`).

## The other rules

The rules that are marked † are the owner's decisions.

### Pianos and rounds

- The ruler shows the strings' pitches, and only their keys are secret. Each piano's scale is spaced
  alike from either end, so that a mirror image is a real possibility.
- † A piano never starts solved, or solved in the mirror (`Game.new`).
- An unfinished round waits unchanged while the player is at another piano, and is given back
  (`Progress.sit_at`). A finished one doesn't wait. Starting over replaces only the round in hand
  (`Progress.scramble`).

### Keys and pairs

- A piano key is *down* while it's under the left mouse button or a finger, unless the mouse has
  slid off it. Once it's been clicked it's *held*, and waits for a second key. A key that's picked
  up on the line isn't held.
- A pair's keys can be pressed in turn, or with two fingers at once. Those sound as one finger
  lifts, so a pinch spends no pair. Three fingers sound nothing. A shortcut that's held down acts
  once.
- A pair is written down once, so it counts against par once (`Game`). It can always be heard again
  (`requests.answer`).

### The notebook and the line

- The notebook has every arrangement that fits what was heard, once each, and no other (`Notebook`).
  Until the final note it has half as many mirror pairs (`one_of_each_twin`).
- † An interval is "determined" when the ruler and what was heard determine it. Neither the notebook
  nor the hints use how a piano is dealt, so the two solved arrangements count until they're ruled
  out.
- An arc shows at most two of a guess's numbers, as in "4/5 ✓" or "4/… ✗", and the notebook has them
  all.
- Arcs' labels that find room are laid out apart (`labels.lay_out`). Up to par they all find room,
  and none covers another. Beyond par, one with no room is shown only while its pair is current, or
  one of its keys is pointed at or picked up.
- On a 1280 by 800 screen, Hint and the count stay in view however many pairs there are.

### Step counts

- † Each round has its own setting once a pair or the final note has sounded in it, and until then
  it follows the last use of the switch (`Progress.after`). That goes for a round that's started
  over too. For a mended save it's only tested.
- † The switch shows the setting of the round in hand. It sets that round's (`Progress.after`).
- Step counts are recorded as help as soon as one is on show (`Round.record_step_counts`).
- † By ear, the notebook gives no true count of the arrangements until the round is over, except in
  a peek, since that would give the intervals away.
- In a save from before rounds had their own settings, the round in hand keeps the saved switch. A
  waiting round that has sounded has counts on only if it has shown one.

### Guesses

- By ear, the numbers beside a pair are the player's guess, and not its true count
  (`readings.of_game`). With step counts on, guesses play no part until they're graded.
- Once a pair has been heard, any gap that the piano has can be tried, and sounds that far above the
  bass, on no key (`requests.answer`). Trying changes nothing, and pencilling is silent. Both are
  done on the music desk, so only by ear and before the final note.
- A guess may have several numbers, and one or all can be rubbed out. Changing one leaves the others
  alone, and every other pair's too (`guess.toggled`, `Game.pencil_in`). A line agrees with a guess
  exactly when its gap is one of the numbers (`Reading.match_with_line`).
- The notebook counts the arrangements that fit the guesses, face down, by ear and until the round
  is over. A pair with no guess rules nothing out, and nor does the final note.
- If none fits, the guesses *clash*, and the notebook and the music desk say so. A pair is then
  marked exactly when some arrangement would fit without its whole guess (`Reasoning`). If no pair
  is marked, the page says that at least two guesses are wrong.
- A guess isn't help, and costs no medal (`Progress.after`). Hints and Peek go by the true
  intervals.
- Guesses are graded only once the round is over: *right* for the true number alone, *unsure* for
  that among others, and *misheard* without it (`hindsight.grades`). Each is shown with its pair's
  true count, and can be heard. The three totals are given, unless no guess was made.

### Hints

- The best pair is the one that should leave the fewest arrangements, and a tie goes to the pair
  whose right key, and then left key, is furthest left (`hints.suggest`).
- With a key held, the hint is that key's best partner, and a tie goes to the leftmost
  (`hints.suggest`). The key stays held.
- If all the held key's intervals are determined, the hint is the one for no key held
  (`hints.suggest`). Refusing for free would tell a player by ear about the wiring. The key is let
  go, and the notebook says that it has nothing more to tell, until that hint goes or another is
  asked for.
- If no key is held and just one is down, Hint takes that key as held, whether it's asked for by the
  shortcut or by a second finger's tap. A pinch asks for no hint.
- A key that's down is held when it comes up, unless the hint left it out. But if another key was
  held and still is, a click that ends on it sounds the two, hinted or not.
- While either key of a hinted pair is held, the music desk names the other.
- Letting go, or holding another key, doesn't change a hint, and asking again goes by the key that's
  held then. A hint goes once something new is heard, or the page is reloaded.
- Before the final note, the hints run out exactly when only an arrangement and its mirror image are
  left, whichever key is held (`hints_last_until_only_twins_are_left`). Only then is Hint off.
- Until the round is over a hint is recorded as a hint, and never as a peek (`Progress.after`).

### Peeking

- † An open peek shows the arrangements and their true count, in place of the guesses' count. A
  clash and its marks stay. Nothing is shown unless the peek has been recorded.
- On par and By ear are each *at stake* exactly when the recorded help and the pairs heard still
  allow it, whatever the line is (`Round.at_stake`). Peek asks first if either is, and names just
  those. Otherwise it opens at once, and Hide and Hint never ask.
- Declining shows nothing and costs nothing. The question goes if another tab changes the save.

### The final note and the tune

- The final note can be taken early, after a warning that gives the first of these that applies: the
  guesses clash; another pair could tell more; more than two arrangements fit the guesses; the line
  isn't matched to every pair. The page invites the note only when there's no warning.
- The note is the key at the line's low end, or at its high end if the first is the middle string,
  which would settle nothing (`Game.take_final_note`). It sounds that key's real string, and can be
  heard again (`requests.answer`).
- † That choice may reveal that the low key is the middle string. The notebook draws nothing from
  it.
- After the note there's no second one, no new pair and no change of guess, and the line can only be
  flipped (`Game`). Once the round is over it can't even be flipped (`Game`).
- As the tune is worked out, each note has its written length, and begins as the last one ends
  (`recital.perform`, `phrases.tune`). A tune leaves out at most one of its piano's strings, so any
  wrong line is heard to be wrong.
- A round is in tune exactly when the line is the wiring, and upside down exactly when it's the
  mirror image, and otherwise the misplaced keys are counted exactly (`recital.judge`).
- Once the round is over, the wiring is shown and the keys play singly.

### Medals

- A finished round wins *In tune* if its line is right, and then also *On par* if it kept within par
  with no hint or peek, and *By ear* if it had no step counts or peek (`Round.medals`). That goes by
  the help that was recorded. That a peek is recorded, and that no hint is recorded unasked, is only
  tested.
- The medals that are added are just those that the round won, at its own piano (`Progress.after`).
- Par is the most pairs that following the hints can take with no key held. Following a held key's
  hints can take more.
- In high contrast, a won medal is filled in. The chosen tab and a pencilled number take the theme's
  highlight.

### Saves and tabs

- Each round is saved with its guesses, and saves from earlier versions still open.
- If the browser can't save, the page says so and play goes on. A reload then goes back to the last
  save, even one from before a peek or the final note.
- Tabs share one save. In a tab that has fallen behind, such as one that was frozen, a control that
  would change the save only brings the tab up to date.
- A tab that still has the page from before guesses had several numbers sees only each guess's
  lowest, and drops the others if it saves.

### Damaged saves

- A saved round is checked against `Game`'s claims about its wiring, line, pairs and final note each
  time that it's read, and is damaged if it fails.
- † A save that lacks its medals or its waiting rounds is damaged, and so is a round that lacks its
  pairs, its stage or its recorded help. Every version has written those.
- † A damaged round is dropped alone, its piano is dealt anew, and the page says so. A medal that
  can't be read is dropped alone too. Mending keeps every round and medal that was read, and makes
  up no medal (`Remains.mend`).
- A save is mended as the page opens, and its old text is kept under `scrambled-piano.unread`. The
  message stays until it's dismissed or the page is reloaded.
- If the round in hand doesn't even name its piano, the page opens at the Toy. If nothing can be
  read, as when the text is cut short or isn't JSON, the page begins afresh.
- A tab that's already open mends the save at its next move that changes anything, and fills the
  gaps from what it has. So it speaks only of a round that it never had.
- When a whole list is missing, the page can't tell what was in it. It says that a round, or some
  medals, were lost, even if there were more rounds or none.
- Damage that leaves what looks like a good save isn't noticed. A missing guess reads as no guess,
  and one that has lost its other numbers as a shorter guess. A round without its step counts
  setting opens as an earlier save's does, and a missing switch was off. A medal, waiting round,
  pair or record of help that's cut cleanly out of its list is just gone, and a value that's changed
  to another possible one is believed.

## Where the checks stop

app.stet and package.stet fence the secret in. Only `playback.play` can use the speaker, and only
the speaker can use Web Audio. Only `saved.change` can hear a new pair, take the final note or end a
round, so no other code can try those on a copy of the game. Only the code that writes and reads the
save can use the browser's storage, or json's usual readers and writers. These gaps remain:

- **A round could still be thrown away.** The claims allow a new deal after a move such as Flip.
  Only tests check that a round is dealt anew just when the player asks.
- **A game can still be turned into JSON,** since it has to be saved. package.stet lists the
  functions that do that by name, so one that it doesn't list, such as another library's, would get
  past it. So would a change to state/saved.stet or rules/game.stet that handed the wiring out. Such
  code could show a key's pitch, or play it as a tried number, and only secrets.tests would notice.
- **The save can be read and changed from outside the page.** A determined player can find the
  wiring in the browser's storage, or get a round back by restoring an old copy. A tab that has
  fallen behind also brings an old round back if the newer one is damaged.
- **state/saved.stet is trusted** to read the newest save, and to mend only one that's damaged.

The page's tests hear notes through a fake speaker, and emulate touch. These are the widest of them:

- whole_rounds.tests plays drawn rounds on the School against a plain model, and checks that a
  wiring and its mirror image look alike until the final note.
- secrets.tests presses every shortcut and control on a Toy and on its mirror image, with one pair
  heard or none. It compares what's shown by ear for every Toy wiring, and for 18 of the School's.
- two_tabs.tests tries every control and shortcut from a tab that has fallen behind.
- damaged_saves.tests damages each name in a real save in turn, but for the three that a good one
  can lack.
- Par is tried on every wiring of each piano, and the labels' room on every choice of arcs. Chromium
  measures just one crowded choice for each piano, at widths of 360 and 1280.

Three scripts in site/test try the built page in Chromium:

- speaker.py measures the real sound. Every gap and string of every piano is at its pitch, to about
  a tenth of a step. Hot Cross Buns keeps time, notes end, a stop silences, and no interval or tune
  that it plays clips. It records offline, so it can't tell whether a device lets the page make a
  sound.
- contrast.py forces colors in the dark and light themes, and measures the pixels of the tabs, the
  medals and what's pressed. It hasn't been tried in Windows itself.
- mouse.py asks for a hint with the left or the right button down on a key.

## The code

In site/src, rules/ is the game, with no page in it. sound/ is the synthesizer, state/ is what the
page remembers, and views/ is what it draws. A control gets a sound by passing a `Request` to
`playback.play`, and changes the save by passing a `Move` to `saved.change`. state/pressing.stet
decides which key is held, views/commands.stet runs the shortcuts, and rules/salvage.stet reads
every save. The top folder saved/ records the layout of what's kept in the browser.

A file's tests are beside it, and those that span several files are in site/src under their
subject's name. They share helpers.tests and gestures.tests, and the scripts share
site/test/support. Spec functions, the claims' wording, the tests' plain models and the pitches in
speaker.py repeat the code on purpose, so don't merge them with it.

The page uses Stet's look, icons, tabs, dialog, toasts, shortcuts and extra/sortable/dragging. It
leaves out extra/sortable's list, which shifts every row between two places, because here two keys
swap and the rest must stay on their unevenly spaced strings. It leaves out extra/data_table,
because the notebook's pairs are a short list of buttons in the order that they were heard.
