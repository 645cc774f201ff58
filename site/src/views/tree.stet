// The message's choices, as a tree whose leaves are whole sentences.
import extra/tree_view
import extra/viewers/trees
import ../rules/message { BranchId }
import ../rules/outline { Original, Outline, Row, outline_of }
import ../rules/reading { Reading }
import ../rules/review { Review }
import ../session
import ./wording { Chip, DigitsSwitch, Wording }

const originals_shown = 3

fn item_for(row: Row) -> trees.Item {
  trees.Item { id: row.id, label: row.key?.label() else "sentence", starts_open: true }
}

// The same dead wording may be on several rows, and the one that was clicked is preferred.
fn selected_row(outline: Outline, reading: Reading, dead: BranchId?, clicked: Str) -> Text? {
  id = dead else return outline.row_for(reading)
  if outline.rows.get(clicked)?.target == :dead(id) { clicked } else { outline.row_for_dead(id) }
}

pub view SentenceTree(review: Review) {
  var clicked = ""
  var visits_seen = session.visits

  live outline = outline_of(review)
  live content = trees.from_records(@outline.rows.values(), item_for, row => row.parent)
  live selected = selected_row(@outline, session.reading, session.dead_branch, @clicked)

  fn choose(id: Str) {
    @clicked = id
    if @outline.rows.get(id)?.target is some(target) { session.go_to(target) }
  }

  // The helper isn't told what's selected, since it would scroll there at each click in the strip
  // and take the strip out of sight.
  live tree = tree_view.tree(@content, on.select: choose(value))

  task scroll_to_visited_row {
    restart on session.visits

    if session.visits == @visits_seen { return }
    @visits_seen = session.visits
    if @selected is some(id) and trees.find(@tree.shown, id) is some(position) {
      @tree.go_to(position)
    }
  }

  <section class="panel sentences" aria-labelledby="tree-title">
    <header>
      <h2 id="tree-title">{review.unfolding.sentences.size.with_noun("sentence", "sentences")}</h2>
      <DigitsSwitch/>
    </header>
    <tree_view.Rows tree={@tree} label="Sentences">
      view row(it) {
        <tree_view.TreeRow
          tree={@tree}
          row={it}
          aria-current={@selected == it.id}
          style.--level={it.depth}
        >
          if @outline.rows.get(it.id) is some(row) {
            <Rails rails={@outline.rails(row)} is_leaf={row.wording is not none}/>
            <Line row={row} is_selected={@selected == it.id}/>
          }
        </tree_view.TreeRow>
      }
    </tree_view.Rows>
  </section>
}

view Rails(rails: [Bool], is_leaf: Bool) {
  <span class="rails" class.to-leaf={is_leaf}>
    for level, goes_on in rails key level { <span class.goes-on={goes_on}></span> }
  </span>
}

view Line(row: Row, is_selected: Bool) {
  <span class="line" data-standing={row.standing.name}>
    if row.key is some(key) {
      <span class="turn">
        <span class="variable">{row.variable}</span>
        <Chip branch_key={key} standing={row.standing}/>
      </span>
      <span class="reach">{row.reach}</span>
    }
    <span class="tags">
      for i, tag in row.tags key i { <span class="tag">{tag}</span> }
    </span>
    if row.wording is some(pieces) { <Wording pieces={pieces}/> }
    if not row.originals.is_empty() {
      <Originals key={row.id} originals={row.originals} is_selected={is_selected}/>
    }
  </span>
}

view Originals(originals: [Original], is_selected: Bool) {
  var is_open = false

  // Folding just one away would save no room.
  live can_fold = originals.size > originals_shown + 1
  live shown = if @can_fold and not @is_open { originals_shown } else { originals.size }

  // The one that's being tried stays in sight, since a finding may have led to it.
  live tried: Size? = if is_selected and session.english_reading is some(english) {
    branches = english.branches()
    originals.find_where(it => it.reading.branches() == branches)
  } else {
    none
  }

  live folded = originals.size - @shown - if @tried is some(at) and at >= @shown { 1 } else { 0 }

  // Each click stops here, or the row would then try its own example.
  <span class="originals">
    for at, original in originals key at {
      if at >= @shown and @tried != at { continue }
      <button
        class="plain"
        aria-pressed={@tried == at}
        on.click={
          event.stop_propagation()
          session.go_to(:sentence(original.example))
        }
      >
        if not original.label.is_empty() { <small class="values">{original.label}</small> }
        <Wording pieces={original.reading.pieces} language={:english}/>
      </button>
    }
    if @can_fold {
      <button
        class="link fold"
        aria-expanded={@is_open}
        on.click={
          event.stop_propagation()
          @is_open = not @is_open
        }
      >
        if @is_open { "Show fewer" } else { "and {@folded.with_commas()} more" }
      </button>
    }
  </span>
}
