// The notebook, and the three kinds of help: step counts, a hint and a peek.
import widgets/dialog
import ../rules/evidence { Evidence, Pair }
import ../rules/hints
import ../rules/notebook { Notebook }
import ../rules/progress { Round }
import ./pressing
import ./saved

live notebook = Notebook(saved.piano.scale, saved.evidence)
pub live has_only_twins = @notebook.has_only_twins()

// How many arrangements are alive would give the intervals away. So by ear, the views don't get the
// notebook until the player peeks or the round is over.
live may_count = saved.shows_steps or @is_peeking or saved.is_over
pub live shown_notebook: Notebook? = if @may_count { @notebook } else { none }

// What had been heard when a hint was asked for, and the key that was held then.
data Question { evidence: Evidence, held: Size? }

// The hint itself isn't kept, so it can't go stale. It's worked out from the notebook as it is now,
// for as long as nothing new has been heard.
var asked: Question? = none

pub live hint: Pair? = if @asked is some(asked) and asked.evidence == saved.evidence {
  hints.suggest(@notebook, held: asked.held)
} else {
  none
}

// The key that was held for this hint, if it has nothing more to tell.
pub live left_out: Size? = match (@hint, @asked?.held) {
  (some(pair), some(key)) if not pair.has(key) => key
  else => none
}

pub var is_peeking = false

pub fn show_steps(is_on: Bool) { saved.change(:show_steps(is_on)) }

pub fn ask_for_hint() {
  if saved.has_final_note or @has_only_twins { return }
  if not saved.change(:take_hint) { return }
  @asked = Question { evidence: saved.evidence, held: pressing.key_for_hint }
  if @hint is some(pair) { pressing.follow_hint(pair) }
}

// An open peek has been recorded, so Hide has nothing at stake.
pub action toggle_peek() {
  skip if running

  asked_about = saved.progress.round
  if not asked_about.at_stake().is_empty() {
    is_sure = await agrees_to_forfeit(asked_about)

    // Another tab may have moved on while the question was open.
    if not is_sure or saved.progress.round != asked_about { return }
  }

  if saved.change(:peek) { @is_peeking = not @is_peeking }
}

pub fn agrees_to_forfeit(round: Round) -> Bool {
  medals = round.at_stake().map(medal => "{medal.title}").join(" and ")
  await dialog.confirm(
    "Peek at the arrangements?",
    detail: "Peeking forfeits {medals} for this round.",
    accept: "Peek anyway",
    decline: "Don't peek",
  )
}

pub fn forget() {
  // A new deal can be just like the round that Peek's question is about, so the question goes too.
  toggle_peek.stop()
  (@asked, @is_peeking) = (none, false)
}
