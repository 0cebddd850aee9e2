// What the teacher takes away: who to talk to, and the evidence.
import ./analysis { Analysis, Pair }
import ./assignment { Assignment, Verdict }
import ./listing { Line, Stroke }
import ./passages { LineRange, Passage, Row, passages }
import ./rarity { Rarity, rare_label }
import ./shares { Shares }

pub const caution = "Similar code is a reason to ask, and not proof of copying."

pub fn worth_discussing(assignment: Assignment, analysis: Analysis) -> List<Pair> {
  // The notes have the evidence for each pair with that verdict, whatever its score, and no other.
  claim every pair in result { assignment.verdicts.get(pair.id()) == some(Verdict.discuss) }
  claim every pair in analysis.pairs {
    if assignment.verdicts.get(pair.id()) == some(Verdict.discuss) { result.has(pair) }
  }

  analysis.pairs.filter(pair => assignment.verdicts.get(pair.id()) is some(:discuss))
}

// Who a student's work looks like, as in "Bekzod (74%)".
pub fn partners(pairs: [Pair], id: Int) -> Text {
  pairs
    .filter(pair => pair.id().has(id))
    .map(pair => {
      other = if pair.left.id == id { pair.right } else { pair.left }
      "{other.student} ({pair.score}%)"
    })
    .join(", ")
}

pub fn as_text(assignment: Assignment, analysis: Analysis, rarity: Rarity, shares: Shares) -> Text {
  pairs = worth_discussing(assignment, analysis)
  var text = "PRIVATE NOTES: {assignment.shown_title()}\n{caution}\n"
  text += "Code is common if at least {rarity.quorum} students have it. "
  text += "A shared token is rare if it's common for neither of the two.\n\nTalk to:\n"
  for it in assignment.discussion_list() {
    text += "- {it.student}, paired with {partners(pairs, it.id)}\n"
    text += "  {shares.of_student(it.id).in_full()}\n"
  }

  for pair in pairs {
    text += "\n=== {pair.names()}: {pair.score}% alike ===\n{pair.summary()}\n"
    text += "They share {rare_label(rarity.in_pair(pair))}.\n"
    note = assignment.note(pair.id())
    if not note.is_blank() { text += "Note: {note.trim()}\n" }
    for passage in passages(pair, rarity) { text += passage_text(pair, passage) }
  }

  text
}

fn passage_text(pair: Pair, passage: Passage) -> Text {
  renames = passage.renames.map(((from, to)) => "{from} ↔ {to}").join(", ")
  (left, right) =
    (shared_lines(passage.rows, row => row.left), shared_lines(passage.rows, row => row.right))
  has_given = (left + right).any(line => line.strokes.any(is_given))
  "\n--- {passage.run.size} shared tokens, {passage.rare_tokens} rare ---\n"
    + (if has_given {
      "Code in ⟦ ⟧ is starter code or was taught, and doesn't count.\n"
    } else {
      ""
    })
    + side_text(pair.left.student, passage.left_lines, left)
    + side_text(pair.right.student, passage.right_lines, right)
    + if renames.is_empty() { "" } else { "Names that differ: {renames}\n" }
}

// Plain text can't dim a line that doesn't count, so those are left out.
fn shared_lines(rows: [Row], side: fn(Row) -> Line?) -> List<Line> {
  rows.filter_map(side).filter(line => line.strokes.any(it => it.tone is :shared | :renamed))
}

fn side_text(student: Str, range: LineRange, lines: [Line]) -> Text {
  "{student}, {range.label()}:\n"
    + lines.map(line => "{"{line.number}".pad_start(5)} | {bracketed(line)}\n").join("")
}

fn bracketed(line: Line) -> Text {
  line.strokes
    .map(stroke => if is_given(stroke) { "⟦{stroke.text}⟧" } else { stroke.text })
    .join("")
}

fn is_given(stroke: Stroke) -> Bool { stroke.tone is :starter | :taught }
