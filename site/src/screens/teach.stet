// Asks which lines of a shared passage were taught in class.
import locale
import widgets/dialog
import widgets/range_slider { Range }
import ../desk
import ../review/analysis { Pair }
import ../review/assignment { Refusal, shortest_lesson }
import ../review/lessons { part_on, students_with, versions_of }
import ../review/passages { LineRange, Passage, aligned }
import ./code { AlignedRows }

pub view TeachDialog(pair: Pair, passage: Passage, suggested: LineRange, on.close) {
  var range = Range { low: suggested.first, high: suggested.last }
  var title = ""

  live lines = LineRange { first: @range.low, last: @range.high }
  live part = part_on(pair, passage.run, @lines)
  live versions = if @part.size >= shortest_lesson { versions_of(pair, @part) } else { none }

  fn teach() {
    chosen = @versions else return
    desk.show_pair(pair.id())
    desk.teach(@title, chosen)
    on.close()
  }

  <dialog.Dialog class="roomy" aria-label="Mark as taught" on.close={on.close()}>
    <form on.submit={teach()}>
      <hgroup>
        <h2>"Which lines did you teach?"</h2>
        <p>"The marked code stops counting in every submission, and all pairs are scored again."</p>
      </hgroup>
      <div class="columns">
        <label>
          "Name it, if you like"
          <input autofocus placeholder="Bubble sort, week 5" value={edit @title}/>
        </label>
        <div class="stack" style.--gap="0.5rem">
          <span class="chosen-lines">"{pair.left.student}'s {@lines.label()}"</span>
          if passage.left_lines.first < passage.left_lines.last {
            <range_slider.Slider
              aria-label="Lines"
              low_label="First line"
              high_label="Last line"
              min={passage.left_lines.first}
              max={passage.left_lines.last}
              value={edit @range}
            />
          }
        </div>
      </div>
      <div class="preview" tabindex="0">
        <AlignedRows rows={aligned(pair, passage.run, @part, desk.rarity)}/>
      </div>
      <p role="status">
        if @versions is some(versions) {
          "This is in the work of {locale.list(students_with(desk.analysis, versions))}."
        } else {
          "{Refusal.too_short.message} Choose more lines."
        }
      </p>
      <footer>
        <button type="button" on.click={on.close()}>"Cancel"</button>
        <button class="primary" disabled={@versions is none}>"Mark as taught"</button>
      </footer>
    </form>
  </dialog.Dialog>
}
