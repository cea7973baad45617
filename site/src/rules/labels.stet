// Where each arc's label goes, so that none covers another. Labels lie in rows. One that's crowded
// moves along its arc or to another row, and the arc is drawn as high as it takes to pass through
// it.
import ./ruler
import ./scale { Pitch, Scale }

// These are percentages of the room above the line. arcs.css keeps a label within this width, and
// the rows' spacing.
const label_width = 18
const rows: List<Int> = [12, 32, 52, 72, 92]
const tallest_arc = 96

// An arc's height in percent of its peak, at each eighth of its width from the middle.
const arc_shape: List<Int> = [100, 97, 87, 66]

// The strings that an arc stands on.
pub data Span { low: Pitch, steps: Int }

// `across` counts eighths of a step from the lowest string, and `eighth` counts eighths of the arc.
pub data Spot { across: Int, row: Int, eighth: Int, arc_height: Int }

// Without room, a label gets the spot that it would have had alone.
pub data Label { spot: Spot, has_room: Bool }

pub fn lay_out(scale: Scale, spans: [Span]) -> Map<Span, Label> {
  claim are_apart(result, clearance(scale))

  var labels = Map<Span, Label>(), taken = List<Spot>()
  for span in narrowest_first(spans) {
    invariant every _, label in labels { not label.has_room or taken.has(label.spot) }
    invariant are_apart(labels, clearance(scale))

    spots = spots_for(scale, span)
    free = first_free(spots, taken, clearance(scale))
    if free is some(spot) { taken.push(spot) }
    labels[span] = Label { spot: free else spots[0], has_room: free is not none }
  }

  labels
}

spec fn are_apart(labels: Map<Span, Label>, width: Int) -> Bool {
  every span, one in labels {
    every other_span, other in labels {
      if span != other_span and one.has_room and other.has_room {
        one.spot.row != other.spot.row or (one.spot.across - other.spot.across).abs() >= width
      }
    }
  }
}

// A narrow arc's label can hardly move along it, so it gets the first choice.
fn narrowest_first(spans: [Span]) -> List<Span> { spans.sorted_by(span => (span.steps, span.low)) }

// A label's width, in eighths of a step.
fn clearance(scale: Scale) -> Int {
  (label_width * 8 * ruler.width_in_steps(scale)).ceil_div(100)
}

// The best come first. They keep wider arcs taller, and labels near the middle.
fn spots_for(scale: Scale, span: Span) -> List<Spot> {
  var spots = List<Spot>()
  for row in rows {
    for eighth in 1..8 {
      arc_height = 100 * row / arc_shape[(eighth - 4).abs()]
      if arc_height <= tallest_arc {
        spots.push(Spot { across: 8 * span.low + eighth * span.steps, row, eighth, arc_height })
      }
    }
  }

  usual_height = 16 + 72 * span.steps / scale.top()
  spots.sorted_by(spot => (spot.arc_height - usual_height).abs() + 4 * (spot.eighth - 4).abs())
}

fn first_free(spots: [Spot], taken: [Spot], width: Int) -> Spot? {
  spots.first_where(spot => {
    taken.all(other => other.row != spot.row or (other.across - spot.across).abs() >= width)
  })
}
