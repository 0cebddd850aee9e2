// One pair: its score, and the passages behind it.
import ../desk
import ../review/analysis { Pair }
import ../review/passages { Passage, passages }
import ./code { Evidence, Legend }
import ./verdict { VerdictForm }

pub view Comparison(pair: Pair) {
  <article class="stack verdict-{desk.verdicts.get(pair.id())?.name else "none"}">
    <header>
      <div class="dial" style.--share="{pair.score}%">
        <span class="score">"{pair.score}%"</span>
      </div>
      <hgroup><h2>{pair.names()}</h2><p class="summary">{pair.summary()}</p></hgroup>
    </header>
    <VerdictForm pair={pair.id()}/>
    <Legend/>
    for passage in passages(pair) key passage.run { <PassageCard pair={pair} passage={passage}/> }
  </article>
}

view PassageCard(pair: Pair, passage: Passage) {
  <section class="passage">
    <header><h3>"{passage.run.size} shared tokens"</h3></header>
    <Evidence pair={pair} passage={passage}/>
  </section>
}
