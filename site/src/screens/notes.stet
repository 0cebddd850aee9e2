// The discussion list with the teacher's notes, and then the evidence for each pair.
import browser
import icons { Icon }
import ../desk
import ../review/analysis { Pair }
import ../review/passages { passages }
import ../review/rarity { rare_label }
import ../review/report
import ./code { Evidence, Legend }
import ./verdict { FoldedPairs, NoteField }

pub view Notes() {
  live pairs = report.worth_discussing(desk.assignment, desk.analysis)

  if @pairs.is_empty() {
    <div class="empty panel">
      <h2>"Nobody to talk to"</h2>
      <p>"A score never puts anyone here. Only a pair that you mark “Worth discussing” does."</p>
      <FoldedPairs/>
      <button on.click={desk.show(:pairs)}>"Go to the pairs"</button>
    </div>
  } else {
    <div class="sheets stack">
      <Cover pairs={@pairs}/>
      for pair in @pairs key pair.id() { <EvidenceSheet pair={pair}/> }
    </div>
  }
}

view Cover(pairs: [Pair]) {
  live undecided = desk.undecided_count

  <section class="panel stack">
    <div class="row">
      <hgroup>
        <h2>"Private notes: {desk.assignment.shown_title()}"</h2>
        <p>
          {report.caution}
          if @undecided > 0 {
            " You have {@undecided.with_noun("pair", "pairs")} left to review."
          }
        </p>
        <FoldedPairs/>
      </hgroup>
      <div class="row end on-screen">
        <button on.click={download()}><Icon name={icons.download}/>"Download"</button>
        <button class="primary" on.click={Window.print()}>
          <Icon name={icons.printer}/>"Print"
        </button>
      </div>
    </div>
    <div class="columns">
      <div class="stack"><h3>"Who to talk to"</h3><DiscussionList pairs={pairs}/></div>
      <div class="stack">
        <h3>"What to ask"</h3>
        for pair in pairs key pair.id() { <PairNote pair={pair}/> }
      </div>
    </div>
    <small class="muted on-screen">
      "Each pair's evidence prints on its own page, without your notes, so you can show it to those two."
    </small>
  </section>
}

view DiscussionList(pairs: [Pair]) {
  <ul class="list to-discuss">
    for it in desk.assignment.discussion_list() {
      <li>
        <div>
          <b>{it.student}</b>
          <small class="partners">"Paired with {report.partners(pairs, it.id)}"</small>
          <small class="share">{desk.shares.of_student(it.id).in_full()}</small>
        </div>
      </li>
    }
  </ul>
}

view PairNote(pair: Pair) {
  <div class="note">
    <span>{pair.names()}</span>
    <div class="on-screen"><NoteField pair={pair.id()} label="Note on {pair.names()}"/></div>
    <p class="on-paper">{desk.assignment.note(pair.id())}</p>
  </div>
}

view EvidenceSheet(pair: Pair) {
  <section class="panel stack evidence">
    <div class="row">
      <hgroup>
        <h2>"{pair.names()}: {pair.score}% alike"</h2>
        <p>{pair.summary()}</p>
        <p class="rare-total">{rare_label(desk.rarity.in_pair(pair))}</p>
      </hgroup>
      <button
        class="ghost end on-screen"
        aria-label="Review {pair.names()}"
        on.click={desk.show_pair(pair.id())}
      >
        "Review"
      </button>
    </div>
    for passage in passages(pair, desk.rarity) key passage.run {
      <div class="frame">
        <p class="sizes">"{passage.run.size} shared tokens, {passage.rare_tokens} rare"</p>
        <Evidence pair={pair} passage={passage}/>
      </div>
    }
    if pair.shares_code() { <Legend quorum={desk.quorum}/> }
  </section>
}

fn download() {
  text = report.as_text(desk.assignment, desk.analysis, desk.rarity, desk.shares)
  Files.download(File([text], "Private notes - {desk.assignment.shown_title()}.txt"))
}
