// Which of the starter's lines are still missing, and where they could be. A room is a stretch of
// her tokens in which to look.
import ./placing { Placing }
import ./spans { Span, stretches }
import ./starter { Starter }

// The stretches of lines that have no place yet.
pub fn missing_lines(found: Placing, starter: Starter) -> List<Span> {
  stretches(starter.lines.map(line => not found.has_any(line)))
}

// Her free tokens after the line that's above some missing ones, and before the line that's below.
// Unless code was moved, those are the same.
pub fn rooms_for(found: Placing, starter: Starter, missing: Span) -> (Span, Span) {
  above = place_of(found, starter, missing.start - 1)?.end else 0
  below = place_of(found, starter, missing.end)?.start else found.hers.size
  (found.free_from(above), found.free_up_to(below))
}

// From the first token that she kept of a line to the last.
fn place_of(found: Placing, starter: Starter, index: Int) -> Span? {
  line = try starter.lines.get(index)
  kept = found.places[line.start..line.end].filter_map(place => place)
  Span { start: try kept.first(), end: 1 + try kept.last() }
}
