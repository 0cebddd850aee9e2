// Where the teacher says how many students make code common.
import ../desk
import ../review/assignment { Refusal }

pub view QuorumField() {
  var typed = ""
  var refusal: Refusal? = none

  // Another tab may change it too.
  task show_what_holds {
    restart on desk.quorum

    @typed = "{desk.quorum}"
  }

  // This waits for the whole number, or the 10 on the way to 101 would be the last good one.
  fn set() {
    wanted = copy @typed
    @refusal = desk.attempt(it => it.set_quorum(wanted))
    @typed = "{desk.quorum}"
  }

  <div class="quorum">
    <label>
      "Code is common if at least "
      <input
        inputmode="numeric"
        autocomplete="off"
        aria-describedby="quorum-advice"
        value={edit @typed}
        on.input={@refusal = none}
        on.change={set()}
      />
      " students have it"
    </label>
    <p id="quorum-advice" class="muted">
      "If that many copy only part of their work, it looks like an idiom, so raise the number if you "
      "suspect it."
    </p>
    if @refusal is some(refusal) {
      <p role="alert" class="danger">"{refusal.message} It's still {desk.quorum}."</p>
    } else if @typed != "{desk.quorum}" {
      <p>"Press Enter to set it."</p>
    }
  </div>
}
