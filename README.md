# The Scrambled Piano

A listening puzzle in a web page. A piano's keys are wired to the wrong strings, and it won't play
them singly. Two keys together sound only the gap between their notes, from one fixed bass note.

1. **Press pairs of keys.** Judge each gap by ear and pencil in a guess, or turn on step counts.
2. **Arrange your line.** Swap keys until every pair is the right distance apart. The notebook counts
   the arrangements that are still possible, and gives a hint if you ask.
3. **Take the final note.** One key sounds alone. Flip your line if it's the wrong way round.
4. **Play the tune.** The piano uses your line, right or wrong.

There are six pianos, of four to eight keys, each with a tune and three medals. Rounds and medals are
kept in the browser. All the sound is synthesized by the page.

    stet run --watch    # serves it at http://127.0.0.1:8080
    stet test           # needs Chromium for some of the tests
    stet prove
    stet release        # writes the site to site/dist

It's written in Stet, whose pages are experimental. It has been tried only in Chromium.

## The rules, and what's proved

These are proved of the functions in site/src/rules, for calls that return. That the page calls them
with the right values, and shows and sounds their answers, is only tested.

| Rule | Where |
|-|-|
| Each key owns a different whole-number pitch, both in the piano and on the line. | `Game` |
| Every interval is the exact distance between its two keys' pitches. | `Game.evidence` |
| An interval's notes are the same bass note, and the note that many steps above it. | `phrases.interval` |
| The notebook has every arrangement that fits what was heard, and no other. | `Notebook` |
| Until the final note, it has the mirror image of each one too. | `keeps_both_mirror_images` |
| It always has the true wiring. The final note always rules out that wiring's mirror image. | `final_note_settles_the_direction` |
| A second request for the final note changes nothing, and after the first there are no new pairs and no swaps. | `Game`'s methods |
| A hint is a pair that could still sound two ways, so its interval is never determined, even by elimination. There's a hint whenever there's such a pair. | `hints.suggest` |
| When there's no hint, at most one arrangement and its mirror image are left. | `no_hint_leaves_only_twins` |
| With step counts off, the number that's kept for a pair is the player's own guess. | `readings.of_game` |
| Each note of the tune is played on the key that the line has for it, and sounds that key's real string. | `recital.perform`, `phrases.tune` |
| A round is in tune exactly when the line is the wiring, and no other round wins a medal. | `recital.judge`, `Round.medals` |

## What's only tested

- No arrangement is listed twice, on which the notebook's count depends.
- Par is the most pairs that following the hints can take. The test tries every wiring of each piano.
- A tune leaves out at most one of its piano's strings, so any wrong line is heard to be wrong.
- The other two verdicts, the rules for On par and By ear, and saving.
- The synthesizer's notes are at the right pitch, and don't clip one at a time.
- All that the page does and shows. Its tests hear notes through a fake speaker. One plays through
  Web Audio, but can only tell that no call fails.

Nothing checks that the tunes are written down correctly.

## Choices that the brief left open

- **The strings' pitches are shown,** on the line's ruler, and only their keys are secret. Each
  piano's scale is spaced alike from either end, so that a mirror image is a real possibility.
- **The piano chooses the final note.** It's the key at the line's low end, unless that's really the
  middle string, which would settle nothing. Then it's the key at the high end. It can be replayed.
- **The final note can be taken early,** after a warning.
- **A piano never starts solved,** or solved in the mirror. The notebook goes only by what was heard,
  so it still counts those two arrangements until an interval rules them out.
- **A pair counts against par once,** however often it's heard.
- **Once the round is over,** the wiring is shown and the keys play singly.
- The wiring is in the browser's storage, where a determined player can read it.

## The code

In site/src, rules/ is the game, with no page in it. sound/ is the synthesizer, state/ is what the
page remembers, and views/ is what it draws. saved/ records the layout of what's kept in the browser.

The page uses Stet's look, icons, tabs, dialog, shortcuts and extra/sortable/dragging. It leaves out
extra/sortable's list, which shifts every row between two places, because here two keys swap and the
rest must stay on their unevenly spaced strings. It leaves out extra/data_table, because the
notebook's pairs are a short list of buttons in the order that they were heard.
