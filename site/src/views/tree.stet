// The message's choices, as a tree whose leaves are whole sentences.
import extra/tree_view
import extra/viewers/trees
import ../rules/message { BranchId }
import ../rules/outline { Outline, Row, outline_of }
import ../rules/reading { Reading }
import ../rules/review { Review }
import ../session
import ./wording { Chip, DigitsSwitch, Wording }

fn item_for(row: Row) -> trees.Item {
  trees.Item { id: row.id, label: row.key?.label() else "sentence", starts_open: true }
}

// The same dead wording may be on several rows, and the one that was clicked is preferred.
fn selected_row(outline: Outline, reading: Reading, dead: BranchId?, clicked: Str) -> Text? {
  id = dead else return outline.row_for(reading)
  if outline.rows.get(clicked)?.target == :dead(id) { clicked } else { outline.row_for_dead(id) }
}

pub view SentenceTree(review: Review) {
  var clicked = ""
  var visits_seen = session.visits

  live outline = outline_of(review)
  live content = trees.from_records(@outline.rows.values(), item_for, row => row.parent)
  live selected = selected_row(@outline, session.reading, session.dead_branch, @clicked)

  fn choose(id: Str) {
    @clicked = id
    if @outline.rows.get(id)?.target is some(target) { session.go_to(target) }
  }

  // The helper isn't told what's selected, since it would scroll there at each click in the strip
  // and take the strip out of sight.
  live tree = tree_view.tree(@content, on.select: choose(value))

  task scroll_to_visited_row {
    restart on session.visits

    if session.visits == @visits_seen { return }
    @visits_seen = session.visits
    if @selected is some(id) and trees.find(@tree.shown, id) is some(position) {
      @tree.go_to(position)
    }
  }

  <section class="panel sentences" aria-labelledby="tree-title">
    <header>
      <h2 id="tree-title">{review.unfolding.sentences.size.with_noun("sentence", "sentences")}</h2>
      <DigitsSwitch/>
    </header>
    <tree_view.Rows tree={@tree} label="Sentences">
      view row(it) {
        <tree_view.TreeRow
          tree={@tree}
          row={it}
          aria-current={@selected == it.id}
          style.--level={it.depth}
        >
          if @outline.rows.get(it.id) is some(row) {
            <Rails rails={@outline.rails(row)} is_leaf={row.wording is not none}/>
            <Line row={row}/>
          }
        </tree_view.TreeRow>
      }
    </tree_view.Rows>
  </section>
}

view Rails(rails: [Bool], is_leaf: Bool) {
  <span class="rails" class.to-leaf={is_leaf}>
    for level, goes_on in rails key level { <span class.goes-on={goes_on}></span> }
  </span>
}

view Line(row: Row) {
  <span class="line" data-standing={row.standing.name}>
    if row.key is some(key) {
      <span class="turn">
        <span class="variable">{row.variable}</span>
        <Chip branch_key={key} standing={row.standing}/>
      </span>
      <span class="reach">{row.reach}</span>
    }
    <span class="tags">
      for i, tag in row.tags key i { <span class="tag">{tag}</span> }
    </span>
    if row.wording is some(pieces) { <Wording pieces={pieces}/> }
  </span>
}
