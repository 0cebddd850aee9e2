// One pair: its score, and the passages behind it.
import icons { Icon }
import locale
import ../desk
import ../review/analysis { Pair }
import ../review/lessons { widespread }
import ../review/passages { Passage, passages }
import ../review/rarity { rare_label }
import ./code { Evidence, Legend, WholeFiles }
import ./teach { TeachDialog }
import ./verdict { VerdictForm }

pub view Comparison(pair: Pair) {
  var shows_files = false

  // A verdict draws this view again, and needn't lay the passages out again.
  live shared_passages = passages(pair, desk.rarity)

  <article class="stack verdict-{desk.verdicts.get(pair.id())?.name else "none"}">
    <header>
      <div class="dial" style.--share="{pair.score}%">
        <span class="score">"{pair.score}%"</span>
      </div>
      <hgroup>
        <h2>{pair.names()}</h2>
        <p class="summary">{pair.summary()}</p>
        <p class="rare-total">{rare_label(desk.rarity.in_pair(pair))}</p>
      </hgroup>
    </header>
    <VerdictForm pair={pair.id()}/>
    <div class="row">
      <Legend quorum={desk.quorum}/>
      <div class="segmented end" role="group" aria-label="What to show">
        <button aria-pressed={not @shows_files} on.click={@shows_files = false}>
          "Shared passages"
        </button>
        <button aria-pressed={@shows_files} on.click={@shows_files = true}>"Whole files"</button>
      </div>
    </div>
    if @shows_files {
      <section class="passage"><WholeFiles pair={pair} rarity={desk.rarity}/></section>
    } else if not pair.shares_code() {
      <p class="empty panel">
        "These two have no shared passage left. Whole files shows what was set aside."
      </p>
    } else {
      for passage in @shared_passages key (pair.id(), passage.run) {
        <PassageCard pair={pair} passage={passage}/>
      }
    }
  </article>
}

view PassageCard(pair: Pair, passage: Passage) {
  var is_teaching = false

  live hint = widespread(desk.analysis, pair, passage.run)

  <section class="passage">
    <header>
      <h3>"{passage.run.size} shared tokens"</h3>
      <span class="rare-count">"{passage.rare_tokens} rare"</span>
      if @hint is some(hint) {
        others = hint.students.size.with_noun("other submission", "other submissions")
        <span class="hint badge primary" data-tip={locale.list(hint.students)}>
          "{pair.left.student}'s {hint.lines.label()}: also in {others}"
        </span>
      }
      <button
        class="small end"
        aria-label="Taught in class: {passage.left_lines.label()}"
        on.click={@is_teaching = true}
      >
        <Icon name={icons.presentation}/>
        "Taught in class"
      </button>
    </header>
    <Evidence pair={pair} passage={passage}/>
  </section>
  if @is_teaching {
    <TeachDialog
      pair={pair}
      passage={passage}
      suggested={@hint?.lines else passage.left_lines}
      on.close={@is_teaching = false}
    />
  }
}
