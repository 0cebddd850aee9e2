// The queue of pairs, beside the one that's open.
import ../desk
import ../review/analysis { Pair }
import ../review/assignment { PairId }
import ./comparison { Comparison }

pub view Pairs() {
  // The pair stays open when the scores change, even if it drops out of the queue.
  var chosen: PairId? = desk.queue.first()?.id()

  live pair =
    (if @chosen is some(id) { desk.analysis.pair(id) } else { none }) else desk.queue.first()

  <div class="pairs">
    <aside aria-label="Queue">
      <ol class="queue">
        for each in desk.queue key each.id() {
          <QueueRow pair={each} is_open={each.id() == @pair?.id()} on.open={@chosen = each.id()}/>
        }
      </ol>
    </aside>
    if @pair is some(pair) { <Comparison key={pair.id()} pair={pair}/> }
  </div>
}

view QueueRow(pair: Pair, is_open: Bool, on.open) {
  <li>
    <button class="plain" aria-current={if is_open { "true" }} on.click={on.open()}>
      <span class="names">{pair.names()}</span>
      <span class="percent">"{pair.score}%"</span>
      <span class="bar"><span style.width="{pair.score}%"></span></span>
    </button>
  </li>
}
