// Cuts a paper's lines into spans, each of which is drawn in one way.
import ../comparing/origins { Origin }
import ../comparing/work { Run }
import ./analysis { Pair }
import ./paper { Paper }

// A token that's `renamed` is shared too, but the two students spell it differently.
pub type Tone = ignored | unmatched | shared | renamed | starter | taught

pub data Span { text: Text, tone: Tone }
pub data Line { key number: Int, spans: List<Span> }

pub fn Line.text(self) -> Text { @spans.map(span => span.text).join("") }

// How many spaces the line begins with.
pub fn Line.indent(self) -> Int {
  first = @spans.first() else return 0
  first.text.bytes.find_where(byte => byte != ' ') else first.text.size
}

// A paper, with a tone for each of its tokens.
pub type Listing { pub readonly paper: Frozen<Paper>, tones: List<Tone> }

// The two sides of a pair, with these runs marked.
pub fn listings(pair: Pair, runs: [Run]) -> (Listing, Listing) {
  var left = pair.left.origins.map(plain_tone), right = pair.right.origins.map(plain_tone)
  for run in runs {
    for offset, (left_spelling, right_spelling) in spellings(pair, run) {
      tone = if left_spelling == right_spelling { Tone.shared } else { Tone.renamed }
      left[pair.left.own[run.left + offset]] = tone
      right[pair.right.own[run.right + offset]] = tone
    }
  }

  (Listing { paper: pair.left, tones: left }, Listing { paper: pair.right, tones: right })
}

// How each student spells each token of a run.
pub fn spellings(pair: Pair, run: Run) -> List<(Text, Text)> {
  List.filled_by(
    run.size,
    offset => (
      "{pair.left.spelling(pair.left.own_token(run.left + offset))}",
      "{pair.right.spelling(pair.right.own_token(run.right + offset))}",
    ),
  )
}

table plain_tone(origin: Origin) -> Tone {
  :own     => :unmatched
  :starter => :starter
  :taught  => :taught
}

pub fn Listing.lines(self) -> List<Line> {
  List.filled_by(@paper.line_count(), index => @line(index + 1))
}

pub fn Listing.line(self, number: Int) -> Line {
  start = @paper.line_starts[number - 1]
  end = (@paper.line_starts.get(number) else (@paper.code.size + 1)) - 1
  var spans = List<Span>(), reached = start
  for at in @paper.tokens.partition_point(token => token.end <= start)..@paper.tokens.size {
    (token, tone) = (@paper.tokens[at], @tones[at])
    if token.start >= end { break }

    // A string may begin above this line, or end below it.
    (from, to) = (max(token.start, start), min(token.end, end))
    gap = @paper.code[reached..from]
    add_span(
      edit spans,
      gap,
      if gap.is_blank() { between(spans.last()?.tone, tone) } else { :ignored },
    )
    add_span(edit spans, @paper.code[from..to], tone)
    reached = to
  }

  add_span(edit spans, @paper.code[reached..end], :ignored)
  Line { number, spans }
}

// The spaces inside a marked stretch are marked too, so that it's drawn as one stroke.
fn between(before: Tone?, after: Tone) -> Tone {
  if before is some(:shared | :renamed) and after is :shared | :renamed { return :shared }
  if before == after { after } else { :ignored }
}

fn add_span(edit spans: List<Span>, text: Str, tone: Tone) {
  if edit spans.last() is some(last) and last.tone == tone {
    last.text += text
  } else if not text.is_empty() {
    spans.push(Span { text, tone })
  }
}
