// Code, drawn with a marker pen over what's shared.
import ../review/analysis { Pair }
import ../review/assignment { Quorum }
import ../review/listing { Line, Listing, listings }
import ../review/passages { Passage, Row }
import ../review/rarity { Rarity }

const fold_label = "⋯ lines that don't count ⋯"

pub view Evidence(pair: Pair, passage: Passage) {
  <div class="spread">
    <div class="sides heads">
      <p><b>{pair.left.student}</b>" {passage.left_lines.label()}"</p>
      <p><b>{pair.right.student}</b>" {passage.right_lines.label()}"</p>
    </div>
    <AlignedRows rows={passage.rows}/>
  </div>
  if not passage.renames.is_empty() {
    <div class="renames">
      <span>"Names that differ"</span>
      for (from, to) in passage.renames key (from, to) { <code>"{from} ↔ {to}"</code> }
    </div>
  }
}

pub view AlignedRows(rows: [Row]) {
  <div class="code" translate="no">
    for index, row in rows key index {
      if row.left is none and row.right is none {
        // On a phone the two sides are apart, and each needs its own.
        <p class="fold">{fold_label}</p>
        <p class="fold fold-again">{fold_label}</p>
      } else {
        <div class="sides"><CodeLine line={row.left}/><CodeLine line={row.right}/></div>
      }
    }
  </div>
}

pub view WholeFiles(pair: Pair, rarity: Rarity) {
  live both = listings(pair, pair.found.runs, rarity)

  <div class="spread">
    <div class="sides heads">
      <p><b>{pair.left.student}</b></p><p><b>{pair.right.student}</b></p>
    </div>
    <div class="code sides" translate="no">
      <WholeFile listing={@both.0}/><WholeFile listing={@both.1}/>
    </div>
  </div>
}

view WholeFile(listing: Listing) {
  <div class="file">
    for line in listing.lines() { <CodeLine line={line}/> }
  </div>
}

view CodeLine(line: Line?) {
  <div class="line" class.absent={line is none}>
    if line is some(shown) {
      <span class="gutter">"{shown.number}"</span>
      <span class="source" style.--indent="{shown.indent()}ch">
        for index, stroke in shown.strokes key index {
          <span class={stroke.tone.name} class.rare={stroke.is_rare}>{stroke.text}</span>
        }
      </span>
    }
  </div>
}

pub view Legend(quorum: Quorum) {
  <p class="legend">
    <span class="shared rare">"shared and rare"</span>
    <span class="shared">"shared, but common to {quorum} or more"</span>
    <span class="renamed">"renamed or reworded"</span>
    <span class="starter">"starter code"</span>
    <span class="taught">"taught in class"</span>
  </p>
}
