// The notebook works out which arrangements are still possible. It's given only what was heard, and
// never the wiring, so it can't know more than a careful player could.
import ./evidence { Evidence }
import ./scale { Arrangement, Scale }

pub type Notebook {
  pub readonly scale: Scale,
  pub readonly evidence: Evidence,
  pub readonly alive: List<Arrangement>,
}
  // An arrangement is alive exactly when it fits all that was heard.
  claim every pitches in @alive { @scale.is_arrangement(pitches) and @evidence.fits(pitches) }
  claim every pitches: Arrangement {
    if @scale.is_arrangement(pitches) and @evidence.fits(pitches) { @alive.has(pitches) }
  }

pub fn Notebook.new(scale: Scale, evidence: Evidence) -> Notebook {
  claim result.scale == scale and result.evidence == evidence

  alive = scale.arrangements().filter(pitches => evidence.fits(pitches))
  Notebook { scale, evidence, alive }
}

pub proof fn keeps_both_mirror_images(notebook: Notebook, pitches: Arrangement) {
  require notebook.evidence.final_note is none and notebook.alive.has(pitches)
  claim notebook.alive.has(notebook.scale.mirror(pitches))
}

// One arrangement for each set of mirror twins that's alive. After the final note, that's the twin
// that survived.
pub fn Notebook.one_of_each_twin(self) -> List<Arrangement> {
  if @evidence.final_note is not none { return @alive }
  @alive.filter(pitches => pitches < @scale.mirror(pitches))
}
