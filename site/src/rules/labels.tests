import ./evidence
import ./pianos { Piano }

fn every_span(scale: Scale) -> List<Span> {
  evidence.all_pairs(scale.size())
    .map(pair => Span { low: scale.strings[pair.first], steps: pair.gap_in(scale.strings) })
}

// Takes `lay_out`'s steps for every choice of `left` more arcs, and counts the choices in which all
// had room. Choices that begin alike share those steps, since the Grand has millions.
fn choices_with_room(arcs: [List<Spot>], edit taken: List<Spot>, width: Int, left: Int) -> Int {
  if left == 0 { return 1 }
  var choices = 0
  for at in 0..=arcs.size - left {
    spot = first_free(arcs[at], taken, width) else continue
    taken.push(spot)
    choices += choices_with_room(arcs[at + 1..], edit taken, width, left - 1)
    _ = taken.pop()
  }

  choices
}

test "up to par every label has room, whichever pairs are heard and however the line is arranged" {
  set_time_limit(120s)
  (piano, choices): (Piano, Int) = each(
    (:toy, 15),
    (:school, 210),
    (:parlor, 3003),
    (:tavern, 54_264),
    (:chapel, 1_184_040),
    (:grand, 6_906_900),
  )
  arcs = narrowest_first(every_span(piano.scale)).map(span => spots_for(piano.scale, span))
  var taken = List<Spot>()
  expect choices_with_room(arcs, edit taken, clearance(piano.scale), piano.par) == choices
}

test "the order in which the pairs were heard makes no difference to the labels' places" {
  scale = each(Piano.all).scale
  expect lay_out(scale, every_span(scale)) == lay_out(scale, every_span(scale).reversed())
}
