// Stretches of tokens or of lines, by their positions.

pub data Span { start: Size, end: Size }

pub fn Span.size(self) -> Int { Int(@end) - @start }

pub fn stretches(is_wanted: [Bool]) -> List<Span> {
  var found = List<Span>()
  for index, is_in in is_wanted {
    if not is_in { continue }
    if edit found.last() is some(last) and last.end == index {
      last.end += 1
    } else {
      found.push(Span { start: index, end: index + 1 })
    }
  }

  found
}
