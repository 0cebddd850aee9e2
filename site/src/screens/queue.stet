// The queue of pairs, beside the one that's open.
import icons { Icon }
import ../comparing/work { shortest_run }
import ../desk
import ../review/analysis { Pair }
import ../review/assignment { PairId, Verdict }
import ./class_map { ClassMap }
import ./comparison { Comparison }
import ./quorum { QuorumField }
import ./verdict { FoldedPairs }

pub view Pairs() {
  <QuorumField/>
  if desk.open_pair is some(pair) {
    <div class="pairs"><Queue open={pair.id()}/><Comparison pair={pair}/></div>
  } else {
    <div class="empty panel">
      if desk.material.submissions.size < 2 {
        <h2>"It takes two to make a pair"</h2>
        <p>"Add at least two submissions, and any that look alike will line up here."</p>
      } else {
        <h2>"No lookalikes"</h2>
        <p>"No two students share a run of {shortest_run} tokens in their own code."</p>
      }
      <button on.click={desk.show(:homework)}>"Add submissions"</button>
    </div>
  }
}

view Queue(open: PairId) {
  live reviewed = desk.unfolded.size - desk.undecided_count

  task keep_open_pair_in_sight {
    restart on open

    desk.keep_open(open)
    Window.scroll_into_view(row_id(open))
  }

  <aside aria-label="Queue">
    <ClassMap open={open}/>
    <div class="progress" role="status">
      <p class="reviewed">
        "{@reviewed} of {desk.unfolded.size.with_noun("pair", "pairs")} reviewed"
      </p>
      <FoldedPairs/>
    </div>
    <div class="queue">
      <h2 class="read-first">
        "Read first " <span class="size">{desk.groups.first.size.with_noun("pair", "pairs")}</span>
      </h2>
      <Rows label="Read first" pairs={desk.groups.first} open={open}/>
      if not desk.groups.rest.is_empty() { <TheRest pairs={desk.groups.rest} open={open}/> }
    </div>
  </aside>
}

view TheRest(pairs: [Pair], open: PairId) {
  live has_open_pair = pairs.any(pair => pair.id() == open)

  fn fold_or_unfold() {
    desk.fold_or_unfold()
    if not desk.is_rest_folded {
      Window.scroll_into_view(row_id(if @has_open_pair { open } else { pairs[0].id() }))
    }
  }

  <h2 class="the-rest">
    <button
      class="plain"
      aria-expanded={not desk.is_rest_folded}
      disabled={desk.groups.first.is_empty()}
      on.click={fold_or_unfold()}
    >
      "The rest "
      <span class="size">{pairs.size.with_noun("pair", "pairs")}</span>
      if desk.is_rest_folded and @has_open_pair {
        <span class="has-open">" The open pair is in here"</span>
      }
      <Icon name={if desk.is_rest_folded { icons.chevron_right } else { icons.chevron_down }}/>
    </button>
  </h2>
  if not desk.is_rest_folded { <Rows label="The rest" pairs={pairs} open={open}/> }
}

view Rows(label: Str, pairs: [Pair], open: PairId) {
  <ol aria-label={label}>
    for pair in pairs key pair.id() {
      <QueueRow
        pair={pair}
        is_open={pair.id() == open}
        verdict={desk.verdicts.get(pair.id())}
        has_note={desk.noted.has(pair.id())}
      />
    }
  </ol>
}

fn row_id(pair: PairId) -> HtmlName { "pair-{pair.left}-{pair.right}" }

// It's given its own verdict and note, so that another pair's don't draw it again.
view QueueRow(pair: Pair, is_open: Bool, verdict: Verdict?, has_note: Bool) {
  <li id={row_id(pair.id())} class="verdict-{verdict?.name else "none"}">
    <button class="plain" aria-current={if is_open { "true" }} on.click={desk.show_pair(pair.id())}>
      <span class="names">{pair.names()}</span>
      <span class="figures">
        <span class="rare-count">"{desk.rarity.in_pair(pair)} rare"</span>
        <span class="percent">"{pair.score}%"</span>
      </span>
      <span class="bar"><span style.width="{pair.score}%"></span></span>
      if verdict is some(given) { <small>{given.label}</small> }
      if has_note {
        <span class="noted muted"><Icon name={icons.sticky_note}/>"Has a note"</span>
      }
    </button>
  </li>
}
