// Stretches of tokens or of lines, by their positions.

pub data Span { start: Size, end: Size }

pub fn Span.size(self) -> Int { Int(@end) - @start }

// Covers all the positions, with a new span at the first and at each that starts one.
pub fn cut_at(is_start: [Bool]) -> List<Span> {
  claim are_cut_at(result, is_start)

  var spans = List<Span>()
  for at, starts_one in is_start {
    if not starts_one and edit spans.last() is some(last) {
      last.end = at + 1
    } else {
      spans.push(Span { start: at, end: at + 1 })
    }
  }

  spans
}

pub spec fn are_cut_at(spans: [Span], is_start: [Bool]) -> Bool {
  (spans.last()?.end else 0) == is_start.size and every index, span in spans {
    span.start == (if index == 0 { 0 } else { spans[index - 1].end })
      and span.start < span.end <= is_start.size
      and every at in max(span.start, 1)..span.end { is_start[at] == (at == span.start) }
  }
}

// From the start of the first to the end of the last.
pub fn extent_of(spans: [Span]) -> Span {
  Span { start: spans[0].start, end: spans[spans.size - 1].end }
}

pub fn shifted(spans: [Span], distance: Int) -> List<Span> {
  spans.map(span => Span { start: span.start + distance, end: span.end + distance })
}

pub fn stretches(is_wanted: [Bool]) -> List<Span> {
  var found = List<Span>()
  for index, is_in in is_wanted {
    if not is_in { continue }
    if edit found.last() is some(last) and last.end == index {
      last.end += 1
    } else {
      found.push(Span { start: index, end: index + 1 })
    }
  }

  found
}

// Joins those that overlap or touch.
pub fn merged(spans: [Span]) -> List<Span> {
  var joined = List<Span>()
  for span in spans.sorted_by(it => it.start) {
    if edit joined.last() is some(last) and span.start <= last.end {
      last.end = max(last.end, span.end)
    } else {
      joined.push(span)
    }
  }

  joined
}
