// The queue of pairs, beside the one that's open.
import icons { Icon }
import ../comparing/work { shortest_run }
import ../desk
import ../review/analysis { Pair }
import ../review/assignment { PairId }
import ./class_map { ClassMap }
import ./comparison { Comparison }

pub view Pairs() {
  if desk.open_pair is some(pair) {
    <div class="pairs"><Queue open={pair.id()}/><Comparison pair={pair}/></div>
  } else {
    <div class="empty panel">
      if desk.material.submissions.size < 2 {
        <h2>"It takes two to make a pair"</h2>
        <p>"Add at least two submissions, and any that look alike will line up here."</p>
      } else {
        <h2>"No lookalikes"</h2>
        <p>"No two students share a run of {shortest_run} tokens in their own code."</p>
      }
      <button on.click={desk.show(:homework)}>"Add submissions"</button>
    </div>
  }
}

view Queue(open: PairId) {
  live reviewed = desk.queue.size - desk.undecided_count

  task keep_open_pair_in_sight {
    restart on open

    Window.scroll_into_view("open-pair")
  }

  <aside aria-label="Queue">
    <ClassMap open={open}/>
    <p class="reviewed" role="status">
      "{@reviewed} of {desk.queue.size.with_noun("pair", "pairs")} reviewed"
    </p>
    <ol class="queue">
      for pair in desk.queue key pair.id() {
        <QueueRow pair={pair} is_open={pair.id() == open}/>
      }
    </ol>
  </aside>
}

view QueueRow(pair: Pair, is_open: Bool) {
  verdict = desk.verdicts.get(pair.id())

  <li id={if is_open { "open-pair" }} class="verdict-{verdict?.name else "none"}">
    <button class="plain" aria-current={if is_open { "true" }} on.click={desk.show_pair(pair.id())}>
      <span class="names">{pair.names()}</span>
      <span class="percent">"{pair.score}%"</span>
      <span class="bar"><span style.width="{pair.score}%"></span></span>
      if verdict is some(given) { <small>{given.label}</small> }
      if desk.noted.has(pair.id()) {
        <span class="noted muted"><Icon name={icons.sticky_note}/>"Has a note"</span>
      }
    </button>
  </li>
}
