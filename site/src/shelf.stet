// The teacher's assignments, as they're saved in this browser.
//
// An assignment is saved as it began, and each change to it under a key of its own. No two tabs
// ever write the same change, so neither can overwrite the other's.
import json { Json }
import page
import storage
import widgets/toasts
import ./review/assignment { Assignment, Change, Thing, losses_in }

data Entry { assignment: Text, change: Change }
Entry is Json

live beginnings = storage.records<Assignment>("assignments")
live entries = storage.records<Entry>("changes")

// Each assignment's changes, by their keys, with the oldest first.
live histories = @entries.all
  .map((key, entry) => (key, entry))
  .sorted_by(it => it.0[..])
  .group_by(it => it.1.assignment)

pub live is_loading = @beginnings.is_loading or @entries.is_loading

// With the newest first.
pub live all = @beginnings.all.keys().sorted().reversed().filter_map(key => (key, try find(key)))

// A sentence for each change that couldn't be kept.
pub live losses =
  @histories.keys().flat_map(key => losses_in(changes_to(key)).map(it => it.message))

pub fn find(key: Str) -> Assignment? {
  if @is_loading { return none }
  (try @beginnings.all.get(key)).after(changes_to(key))
}

fn changes_to(key: Str) -> List<Change> {
  (@histories.get(key) else return []).map(it => it.1.change)
}

// The keys sort by age.
fn new_key() -> Text { "{Clock.now().ms().zero_pad(15)}-{page.uuid()}" }

// Returns the assignment's key.
pub fn add(assignment: Assignment) -> Text {
  key = new_key()
  @beginnings.set(key, assignment)
  key
}

pub fn change<E>(key: Str, make_change: fn(edit Assignment) fails E) {
  before = find(key) else {
    toasts.show("That wasn't saved, since its assignment was deleted.", kind: :error, duration: 0s)
    return
  }

  var after = copy before
  after.skip_ids(u32(Random.below(1 << 30)))
  make_change(edit after)
  changes = after.changes_since(before)
  things = Set.of(changes.map(change => change.thing()))
  forget(key, thing => things.has(thing))
  for change in changes { @entries.set(new_key(), Entry { assignment: key, change }) }
  update_beginning(key, after)
}

// What she removes mustn't linger in the browser. So a beginning that has students' work in it is
// saved again after each change. The sample class begins that way, and so does an assignment that
// an earlier version saved whole. It doesn't matter which tab saves this last, since every change
// is applied to it again.
fn update_beginning(key: Str, take latest: Assignment) {
  if not @beginnings.all[key].material.submissions.is_empty() { @beginnings.set(key, latest) }
}

// Only the fact of it is kept, so that a tab that changed it meanwhile can say so.
pub fn delete(key: Str) {
  forget(key, _ => true)
  @entries.set(new_key(), Entry { assignment: key, change: Change.deletion() })
  @beginnings.remove(key)
}

pub fn dismiss_losses() {
  for key in @histories.keys() {
    changes = changes_to(key)
    if changes.has(Change.deletion()) {
      forget(key, thing => thing != :whole)
      @beginnings.remove(key)
    } else {
      lost = losses_in(changes).map(loss => loss.thing)
      forget(key, thing => lost.has(thing))
    }
  }
}

// Removes some of the changes that this tab knows of.
fn forget(key: Str, is_wanted: fn(Thing) -> Bool) {
  for (entry_key, entry) in copy (@histories.get(key) else return) {
    if is_wanted(entry.change.thing()) { @entries.remove(entry_key) }
  }
}
