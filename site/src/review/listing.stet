// Cuts a paper's lines into strokes, each of which is drawn in one way.
import ../comparing/origins { Origin }
import ../comparing/work { Run }
import ./analysis { Pair }
import ./paper { Paper }
import ./rarity { Rarity }

// A token that's `renamed` is shared too, but the two students spell it differently.
pub type Tone = ignored | unmatched | shared | renamed | starter | taught

// Only what's shared or renamed can be rare.
pub data Stroke { text: Text, tone: Tone, is_rare: Bool }
pub data Line { key number: Int, strokes: List<Stroke> }

pub fn Line.text(self) -> Text { @strokes.map(stroke => stroke.text).join("") }

// How many spaces the line begins with.
pub fn Line.indent(self) -> Int {
  first = @strokes.first() else return 0
  first.text.bytes.find_where(byte => byte != ' ') else first.text.size
}

// A paper, with each token's tone and whether it's rare.
pub type Listing { pub readonly paper: Frozen<Paper>, tones: List<Tone>, rare: List<Bool> }

// The two sides of a pair, with these runs marked.
pub fn listings(pair: Pair, runs: [Run], rarity: Rarity) -> (Listing, Listing) {
  var left = unmarked(pair.left), right = unmarked(pair.right)
  for run in runs {
    rare = rarity.along(pair, run)
    for offset, (left_spelling, right_spelling) in spellings(pair, run) {
      tone = if left_spelling == right_spelling { Tone.shared } else { Tone.renamed }
      left.mark(run.left + offset, tone, rare[offset])
      right.mark(run.right + offset, tone, rare[offset])
    }
  }

  (left, right)
}

fn unmarked(paper: Frozen<Paper>) -> Listing {
  Listing {
    paper,
    tones: paper.origins.map(plain_tone),
    rare: List.filled(paper.tokens.size, false),
  }
}

fn Listing.mark(edit self, own_position: Int, tone: Tone, is_rare: Bool) {
  at = @paper.own[own_position]
  @tones[at] = tone
  @rare[at] = is_rare
}

// How each student spells each token of a run.
pub fn spellings(pair: Pair, run: Run) -> List<(Text, Text)> {
  List.filled_by(
    run.size,
    offset => (
      "{pair.left.spelling(pair.left.own_token(run.left + offset))}",
      "{pair.right.spelling(pair.right.own_token(run.right + offset))}",
    ),
  )
}

table plain_tone(origin: Origin) -> Tone {
  :own     => :unmatched
  :starter => :starter
  :taught  => :taught
}

pub fn Listing.lines(self) -> List<Line> {
  List.filled_by(@paper.line_count(), index => @line(index + 1))
}

pub fn Listing.line(self, number: Int) -> Line {
  start = @paper.line_starts[number - 1]
  end = (@paper.line_starts.get(number) else (@paper.code.size + 1)) - 1
  var strokes = List<Stroke>(), reached = start
  for at in @paper.tokens.partition_point(token => token.end <= start)..@paper.tokens.size {
    (token, tone) = (@paper.tokens[at], @tones[at])
    if token.start >= end { break }

    // A string may begin above this line, or end below it.
    (from, to) = (max(token.start, start), min(token.end, end))
    gap = @paper.code[reached..from]
    if gap.is_blank() {
      follows_rare = strokes.last()?.is_rare else false
      add_stroke(edit strokes, gap, between(strokes.last()?.tone, tone), follows_rare and @rare[at])
    } else {
      add_stroke(edit strokes, gap, :ignored, false)
    }

    add_stroke(edit strokes, @paper.code[from..to], tone, @rare[at])
    reached = to
  }

  add_stroke(edit strokes, @paper.code[reached..end], :ignored, false)
  Line { number, strokes }
}

// The spaces inside a marked stretch are marked too, so that it's drawn as one stroke.
fn between(before: Tone?, after: Tone) -> Tone {
  if before is some(:shared | :renamed) and after is :shared | :renamed { return :shared }
  if before == after { after } else { :ignored }
}

fn add_stroke(edit strokes: List<Stroke>, text: Str, tone: Tone, is_rare: Bool) {
  if edit strokes.last() is some(last) and last.tone == tone and last.is_rare == is_rare {
    last.text += text
  } else if not text.is_empty() {
    strokes.push(Stroke { text, tone, is_rare })
  }
}
