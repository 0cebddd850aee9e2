// The assignment that's open.
import widgets/toasts
import ./review/analysis { Analysis, next_undecided }
import ./review/assignment { Assignment, Excerpt, PairId, Refusal, Verdict }
import ./review/census { Census }
import ./review/groups { Groups }
import ./review/rarity { Rarity }
import ./review/shares { Shares }
import ./shelf

const last_opened = "last-opened"

pub table Section | label: Str {
  homework        | "Homework"
  pairs           | "Pairs"
  taught          | "Taught"
  notes           | "Notes"
}

// Each tab has its own, so that opening an assignment in one doesn't move another.
pub var open_key: Text = Storage.get(:local, last_opened) else ""
pub var section = Section.pairs

// A pair stays open when the scores change, even if it drops out of the queue.
var chosen_pair: PairId? = none
var wants_the_rest = false

live saved = shelf.find(@open_key)
pub live is_open = @saved is not none
pub live assignment = @saved else Assignment("")

// The analysis follows the material alone, so a verdict or a note doesn't set it off again.
live saved_material = @assignment.material
pub live material = @saved_material.up_to_date()
pub live analysis = Analysis(@material)
pub live verdicts = @assignment.verdicts
pub live noted = @assignment.noted_pairs()
pub live queue = @analysis.queue(@verdicts, @noted)

// Likewise a new quorum needs no new census, and a verdict or a note needs no new rarity or shares.
live census = Census(@analysis.papers)
pub live quorum = @assignment.quorum
pub live rarity = Rarity(@census, @analysis.pairs, @quorum)
pub live shares = Shares(@analysis, @rarity)
pub live groups = Groups(@queue, @rarity, @verdicts, @noted)

pub live is_rest_folded =
  not @wants_the_rest and not @groups.first.is_empty() and not @groups.rest.is_empty()

pub live unfolded = if @is_rest_folded { @groups.first } else { @groups.first + @groups.rest }
pub live undecided_count = @unfolded.count(pair => not @verdicts.has(pair.id()))

pub live open_pair =
  @analysis.pairs.first_where(it => it.id() == @chosen_pair) else @unfolded.first()

pub live next_to_review = next_undecided(@unfolded, @verdicts, @open_pair?.id())

pub fn open(key: Str) {
  @open_key = key
  @chosen_pair = none
  @wants_the_rest = false
  show(if @material.submissions.size < 2 { :homework } else { :pairs })
  _ = Storage.set(:local, last_opened, key)
}

pub fn close() { open("") }

pub fn start(new_assignment: Assignment) { open(shelf.add(new_assignment)) }

// Code that has waited changes the shelf by a key, since another assignment may be open by then.
pub fn change<E>(make_change: fn(edit Assignment) fails E) { shelf.change(@open_key, make_change) }

// Makes a change, or else returns why it was refused.
pub fn attempt(make_change: fn(edit Assignment) fails Refusal) -> Refusal? {
  change(make_change) catch refusal { return refusal }
  none
}

pub fn show(wanted: Section) {
  @section = wanted
  Window.scroll("html", 0, 0)
}

pub fn show_pair(pair: PairId) {
  @chosen_pair = pair
  show(:pairs)
}

pub fn show_next() { show_pair(@next_to_review else return) }

// Until now it may have been open only because it was at the top.
pub fn keep_open(pair: PairId) { @chosen_pair = pair }

pub fn fold_or_unfold() { @wants_the_rest = @is_rest_folded }

// If she's working through the rest because it's all there is, it mustn't fold up under her.
fn keep_unfolded() {
  if @groups.first.is_empty() { @wants_the_rest = true }
}

pub fn decide(pair: PairId, verdict: Verdict?) {
  keep_unfolded()
  change(it => it.decide(pair, verdict))
}

pub fn set_note(pair: PairId, note: Str) {
  keep_unfolded()
  change(it => it.set_note(pair, note))
}

pub action teach(title: Text, versions: List<Excerpt>) {
  overlap if running

  (key, before) = (@open_key, @queue.size)
  var id = 0
  change(it => id = it.teach(title, versions))
  news = if @queue.size == before {
    ""
  } else {
    " The queue went from {before.with_noun("pair", "pairs")} to {@queue.size}."
  }

  if await toasts.show_with_button("Every pair was scored again.{news}", "Undo") {
    shelf.change(key, it => it.forget_lesson(id))
  }
}
