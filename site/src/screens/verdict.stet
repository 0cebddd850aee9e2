// Where the teacher says what she makes of a pair.
import unicode
import widgets/shortcuts { Command }
import ../desk
import ../review/assignment { PairId, Verdict }

pub type Shortcut = decide(Verdict) | next

pub const commands: List<Command<Shortcut>> = [
  Command { id: :decide(:coincidence), label: Verdict.coincidence.label, keys: "1" },
  Command { id: :decide(:teamwork), label: Verdict.teamwork.label, keys: "2" },
  Command { id: :decide(:discuss), label: Verdict.discuss.label, keys: "3" },
  Command { id: :next, label: "Next to review", keys: "n" },
]

// A layout in another alphabet has no N, so the key in its place stands for it.
pub fn in_latin(press: KeyEvent) -> KeyEvent {
  is_other_alphabet =
    press.key.chars.any(c => unicode.script(c) is not :latin | :common | :inherited)
  if press.code == "KeyN" and is_other_alphabet { KeyEvent { ..press, key: "n" } } else { press }
}

pub fn run(shortcut: Shortcut) {
  pair = desk.open_pair else return
  match shortcut {
    :decide(verdict) => desk.decide(pair.id(), verdict)
    :next => desk.show_next()
  }
}

pub view VerdictForm(pair: PairId) {
  live chosen = desk.verdicts.get(pair)

  <section aria-label="Your verdict">
    <div class="row">
      for verdict in Verdict.all {
        <button
          class="choice verdict-{verdict.name}"
          aria-pressed={@chosen == verdict}
          on.click={desk.decide(pair, verdict)}
        >
          {verdict.label}
          <Key shortcut={:decide(verdict)}/>
        </button>
      }
      if @chosen is not none {
        <button class="ghost" on.click={desk.decide(pair, none)}>"Take it back"</button>
      }
      if desk.next_to_review is not none {
        <button class="end" class.primary={@chosen is not none} on.click={desk.show_next()}>
          "Next to review"
          <Key shortcut={:next}/>
        </button>
      } else if desk.undecided_count == 0 {
        <div class="row end">
          <FoldedPairs/>
          <button class="primary" on.click={desk.show(:notes)}>"Done. See your notes"</button>
        </div>
      }
    </div>
    <NoteField key={pair} pair={pair} label="Private note"/>
  </section>
}

// This goes wherever the page says that she has finished, or how much is left.
pub view FoldedPairs() {
  live undecided = desk.groups.rest.count(pair => not desk.verdicts.has(pair.id()))

  if desk.is_rest_folded {
    <p class="folded muted">
      if @undecided == 0 {
        "Every folded pair has a verdict."
      } else {
        "{@undecided.with_noun("folded pair has", "folded pairs have")} no verdict."
      }
    </p>
  }
}

view Key(shortcut: Shortcut) {
  command = commands.first_where(it => it.id == shortcut) else return

  <span class="wide-only" aria-hidden="true"><shortcuts.KeyCaps keys={command.keys}/></span>
}

pub view NoteField(pair: PairId, label: Str) {
  <textarea
    aria-label={label}
    placeholder="A private note, such as what to ask them"
    value={desk.assignment.note(pair)}
    on.input={desk.set_note(pair, value)}
  ></textarea>
}
