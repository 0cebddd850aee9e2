// The teacher's assignments, which are saved in this browser, and the one that's open.
import page
import storage
import ./review/analysis { Analysis }
import ./review/assignment { Assignment }

const last_opened = "last-opened"

live saved = storage.records<Assignment>("assignments")

// Each tab has its own, so that opening an assignment in one doesn't move another.
pub var open_key: Text = Storage.get(:local, last_opened) else ""

pub live is_loading = @saved.is_loading
pub live is_open = @saved.all.has(@open_key)
pub live assignment = @saved.all.get(@open_key) else Assignment("")

// The analysis follows the material alone, so a verdict or a note doesn't set it off again.
pub live material = @assignment.material
pub live analysis = Analysis(@material)
pub live verdicts = @assignment.verdicts
pub live queue = @analysis.queue(@verdicts)

pub fn open(key: Str) {
  @open_key = key
  _ = Storage.set(:local, last_opened, key)
}

pub fn close() { open("") }

pub fn start(new_assignment: Assignment) {
  key = page.uuid()
  @saved.set(key, new_assignment)
  open(key)
}

pub fn change<E>(make_change: fn(edit Assignment) fails E) { @saved.change(@open_key, make_change) }
