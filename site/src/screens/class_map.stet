// The class in a ring, with a thread for each pair. A tangle usually means something that was
// taught, and a lone thick thread means two students.
import math { tau }
import ../desk
import ../review/analysis { Pair }
import ../review/assignment { PairId }

const radius = 76.0

// Beyond these, the names would run into each other, and the threads would be a blot.
const max_named_students = 16
const max_threads = 120

data Seat { x: F64, y: F64 }

// The seats go clockwise from the top.
fn seat_at(position: Int, count: Int) -> Seat {
  angle = tau * (F64(position) + 0.5) / F64(count)
  Seat { x: (radius * angle.sin()).round(), y: (-radius * angle.cos()).round() }
}

fn seats_for(ids: [Int]) -> Map<Int, Seat> {
  var found = Map<Int, Seat>()
  for position, id in ids { found[id] = seat_at(position, ids.size) }
  found
}

live seats = seats_for(desk.material.submissions.map(it => it.id))

pub view ClassMap(open: PairId) {
  live threads =
    desk.unfolded.filter(pair => pair.shares_code()).first_items(max_threads).reversed()

  <svg
    viewBox="-152 -96 304 192"
    role="img"
    aria-label="The class, with a line for each of the closest pairs"
  >
    for pair in @threads key pair.id() { <Thread pair={pair} is_open={pair.id() == open}/> }
    for paper in desk.analysis.papers key paper.id {
      seat = @seats.get(paper.id) else continue
      <Student name={paper.student} seat={seat} is_open={open.has(paper.id)}/>
    }
  </svg>
}

view Thread(pair: Pair, is_open: Bool) {
  from = @seats.get(pair.left.id) else return
  to = @seats.get(pair.right.id) else return

  // The queue below does the same for a keyboard.
  <path
    role="presentation"
    d="M {from.x} {from.y} Q {(from.x + to.x) / 8.0} {(from.y + to.y) / 8.0} {to.x} {to.y}"
    class="verdict-{desk.verdicts.get(pair.id())?.name else "none"}"
    class.open={is_open}
    stroke-width="{1.0 + F64(pair.score) / 20.0}"
    on.click={desk.show_pair(pair.id())}
  />
}

view Student(name: Str, seat: Seat, is_open: Bool) {
  <g class.open={is_open} transform="translate({seat.x} {seat.y})">
    <circle r="4.5"/>
    if is_open or @seats.size <= max_named_students {
      <text
        x="{seat.x * 0.14}"
        y="{seat.y * 0.16 + 4.0}"
        text-anchor={if seat.x >= 0.0 { "start" } else { "end" }}
      >
        {shortened(name)}
      </text>
    }
  </g>
}

fn shortened(name: Str) -> Text {
  if name.char_count() <= 9 { name } else { "{name.first_chars(8)}…" }
}
