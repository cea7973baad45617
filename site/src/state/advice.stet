// The notebook, and the two kinds of help that it gives.
import ../rules/evidence { Evidence, Pair }
import ../rules/hints
import ../rules/notebook { Notebook }
import ./saved

pub live notebook = Notebook(saved.piano.scale, saved.evidence)
pub live has_only_twins = @notebook.has_only_twins()

// The hint itself isn't kept, so it can't go stale. It's worked out from the notebook as it is now,
// for as long as nothing new has been heard.
var asked_after: Evidence? = none
pub live hint: Pair? = if @asked_after == saved.evidence { hints.suggest(@notebook) } else { none }

pub var is_peeking = false

pub fn ask_for_hint() {
  if saved.game.stage != :listening or @has_only_twins { return }
  if saved.change(:take_hint) { @asked_after = saved.evidence }
}

pub fn toggle_peek() {
  if saved.change(:peek) { @is_peeking = not @is_peeking }
}

pub fn forget() { (@asked_after, @is_peeking) = (none, false) }
