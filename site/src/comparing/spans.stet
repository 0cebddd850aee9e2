// Stretches of tokens or of lines, by their positions.

pub data Span { start: Size, end: Size }

pub fn Span.size(self) -> Int { Int(@end) - @start }

pub fn stretches(is_wanted: [Bool]) -> List<Span> {
  var found = List<Span>()
  for index, is_in in is_wanted {
    if not is_in { continue }
    if edit found.last() is some(last) and last.end == index {
      last.end += 1
    } else {
      found.push(Span { start: index, end: index + 1 })
    }
  }

  found
}

// Joins those that overlap or touch.
pub fn merged(spans: [Span]) -> List<Span> {
  var joined = List<Span>()
  for span in spans.sorted_by(it => it.start) {
    if edit joined.last() is some(last) and span.start <= last.end {
      last.end = max(last.end, span.end)
    } else {
      joined.push(span)
    }
  }

  joined
}
