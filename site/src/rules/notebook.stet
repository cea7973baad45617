// The notebook works out which arrangements are still possible. It's given only what was heard, and
// never the wiring, so it can't know more than a careful player could.
import ./evidence { Evidence }
import ./scale { Arrangement, Scale, has_no_repeats, mirror_is_another_arrangement }

pub type Notebook {
  pub readonly scale: Scale,
  pub readonly evidence: Evidence,
  pub readonly alive: List<Arrangement>,
}
  // An arrangement is alive exactly when it fits all that was heard.
  claim every pitches in @alive { @scale.is_arrangement(pitches) and @evidence.fits(pitches) }
  claim every pitches: Arrangement {
    if @scale.is_arrangement(pitches) and @evidence.fits(pitches) { @alive.has(pitches) }
  }
  // So `alive.size` is the number of possibilities.
  claim has_no_repeats(@alive)

pub fn Notebook.new(scale: Scale, evidence: Evidence) -> Notebook {
  claim result.scale == scale and result.evidence == evidence

  alive = scale.arrangements().filter(pitches => evidence.fits(pitches))
  Notebook { scale, evidence, alive }
}

pub proof fn keeps_both_mirror_images(notebook: Notebook, pitches: Arrangement) {
  require notebook.evidence.final_note is none and notebook.alive.has(pitches)
  claim notebook.alive.has(notebook.scale.mirror(pitches))
}

// One arrangement for each set of mirror twins that's alive. After the final note, that's the twin
// that survived.
pub fn Notebook.one_of_each_twin(self) -> List<Arrangement> {
  claim if @evidence.final_note is not none { result == @alive }
  claim if @evidence.final_note is none {
    2 * result.size == @alive.size
      and every pitches in @alive { result.has(pitches) != result.has(@scale.mirror(pitches)) }
  }

  if @evidence.final_note is not none { return @alive }
  lesser = @alive.filter(pitches => pitches < @scale.mirror(pitches))
  prove every pitches in @alive { lesser.has(pitches) != lesser.has(@scale.mirror(pitches)) } by {
    keeps_both_mirror_images(self, pitches)
    mirror_is_another_arrangement(@scale, pitches)
  }

  proof one_of_each_is_half(self, lesser)
  lesser
}

// Whether nothing is left to find but the direction. The Hint button and the warning before the
// final note both go by this.
pub fn Notebook.has_only_twins(self) -> Bool {
  claim if @evidence.final_note is none {
    result == every one in @alive {
      every other in @alive { other == one or other == @scale.mirror(one) }
    }
  }

  @alive.size <= 2
}

// These and their mirror images list each living arrangement once.
proof fn one_of_each_is_half(notebook: Notebook, these: [Arrangement]) {
  spec scale = notebook.scale

  require notebook.evidence.final_note is none and has_no_repeats(these)
  require every pitches in these { notebook.alive.has(pitches) }
  require every pitches in notebook.alive { these.has(pitches) != these.has(scale.mirror(pitches)) }

  claim 2 * these.size == notebook.alive.size

  prove every pitches in notebook.alive { scale.mirror(scale.mirror(pitches)) == pitches }

  mirrors = these.map(pitches => scale.mirror(pitches))
  prove every at in 0..these.size {
    notebook.alive.has(mirrors[at]) and not these.has(mirrors[at])
  }

  // Neither list has a repeat and each has all of the other, so they're the same size.
  prove has_no_repeats(these + mirrors)
  pigeonhole(these + mirrors, pitches => pitches, notebook.alive)
  pigeonhole(notebook.alive, pitches => pitches, these + mirrors)
}
