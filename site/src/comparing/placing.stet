// Where the starter's tokens have been found in a submission. The searches that propose the places
// are clever and unproved, so each place is checked here.
import ../reading/pieces { Symbol }
import ./spans { Span }

// Each of the starter's tokens has one place at most, which has the same symbol, and is its alone.
pub spec fn is_placing(places: [Int?], starter: [Symbol], hers: [Symbol]) -> Bool {
  places.size == starter.size and every token, place in places {
    if place is some(at) {
      0 <= at < hers.size
        and hers[at] == starter[token]
        and every earlier in 0..token { places[earlier] != place }
    }
  }
}

pub type Placing {
  pub readonly starter: [Symbol],
  pub readonly hers: [Symbol],
  pub readonly places: List<Int?>,
  // Which of her tokens those are.
  pub readonly is_kept: List<Bool>,
}
  claim is_placing(@places, @starter, @hers)
  claim @is_kept.size == @hers.size
  claim every at, is_kept in @is_kept { is_kept == is_a_place(@places, at) }

pub fn Placing.new(starter: [Symbol], hers: [Symbol]) -> Placing {
  claim result.starter == starter and result.hers == hers

  Placing {
    starter,
    hers,
    places: List.filled(starter.size, none),
    is_kept: List.filled(hers.size, false),
  }
}

// Whether this is another placing, with perhaps more tokens found.
pub spec fn Placing.extends(self, earlier: Placing) -> Bool {
  @starter == earlier.starter
    and @hers == earlier.hers
    and @places.size == earlier.places.size
    and (every token, place in earlier.places { place is none or @places[token] == place })
}

pub fn Placing.keep(edit self, token: Int, at: Int) {
  claim @extends(old self) and @places[token] == at

  if @places[token] is not none or @is_kept[at] or @hers[at] != @starter[token] {
    panic("a search proposes only a free token that has the same symbol")
  }

  @places[token] = at
  @is_kept[at] = true
}

// Records where the starter's tokens from `first` on were lined up, among hers from `offset` on.
pub fn Placing.keep_all(edit self, first: Int, offset: Int, places: [Int?]) {
  claim @extends(old self)

  for index, place in places {
    if place is some(at) { @keep(first + index, offset + at) }
  }
}

// Returns false unless a line that has no place yet is there whole, in tokens that are free.
pub fn Placing.keep_whole(edit self, line: Span, start: Int) -> ignorable Bool {
  claim @extends(old self)

  end = start + line.size()
  if @hers.slice(start, end) != some(@starter[line.start..line.end])
      or @has_any(line)
      or not @is_free(Span { start, end }) {
    return false
  }

  for at in start..end { @keep(line.start + at - start, at) }
  true
}

// Places the first copy of a line that's whole and free in a room, unless it has a place already.
pub fn Placing.keep_first(edit self, line: Span, room: Span) {
  claim @extends(old self)

  if @has_any(line) { return }
  for at in room.start..room.end {
    if @keep_whole(line, at) { return }
  }
}

// Whether any of these tokens of the starter's has been found.
pub fn Placing.has_any(self, tokens: Span) -> Bool {
  @places[tokens.start..tokens.end].any(place => place is not none)
}

// A token of hers is free until it's taken for one of the starter's.
pub fn Placing.is_free(self, room: Span) -> Bool { not @is_kept[room.start..room.end].has(true) }

pub fn Placing.free_from(self, start: Int) -> Span {
  Span { start, end: start + (@is_kept[start..].find(true) else (@hers.size - start)) }
}

pub fn Placing.free_up_to(self, end: Int) -> Span {
  Span { start: 1 + (@is_kept[..end].find_last(true) else -1), end }
}

pub spec fn is_a_place(places: [Int?], at: Int) -> Bool {
  any place in places { place is some(it) and it == at }
}

// How many of her tokens have a symbol and one of these places.
pub spec fn count_placed(places: [Int?], hers: [Symbol], symbol: Symbol) -> Int {
  range_list(0, hers.size).count(at => hers[at] == symbol and is_a_place(places, at))
}

// She can't lose more of a symbol than the starter has.
pub proof fn takes_no_more(places: [Int?], starter: [Symbol], hers: [Symbol], symbol: Symbol) {
  require is_placing(places, starter, hers)
  claim count_placed(places, hers, symbol) <= starter.count(it => it == symbol)
  decreases places.size

  last = places.last() else return
  others = places[..places.size - 1]
  takes_no_more(others, starter[..others.size], hers, symbol)
  if last is some(taken) {
    count_differs_at(
      range_list(0, hers.size),
      taken,
      at => hers[at] == symbol and is_a_place(places, at),
      at => hers[at] == symbol and is_a_place(others, at),
    )
  }
}
