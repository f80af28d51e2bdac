// The clauses in their order, as cards that can be dragged or moved with the keys.
import extra/sortable { Sortable }
import ../rules/clauses { Clause }
import ../rules/money { pounds }
import ../state/desk
import ../state/playback

pub view ClauseCards() {
  <Sortable
    items={desk.order}
    id={clause => clause}
    name={clause => "{clause.title}"}
    label="Clauses, in the order that they apply"
    flow={:across}
    class="clause-cards"
    on.move={move_clause(value)}
  >
    view row(clause) { <Card clause={clause}/> }
  </Sortable>
}

fn move_clause(move: sortable.Move<Clause>) {
  var order = copy desk.order
  move.apply(edit order, clause => clause)
  desk.reorder(order)
}

view Card(clause: Clause) {
  position = desk.order.find(clause) else return

  <div class="clause-card" data-clause={clause} class.applied={position < playback.applied}>
    <b class="title">"{position + 1}. {clause.title}"</b>
    if playback.so_far.steps.get(position) is some(step) {
      <span class="taken">{money.deduction(step.taken.sum())}</span>
      <small>"leaves {pounds(step.after().sum())}"</small>
    } else {
      <span class="taken" aria-hidden="true">"…"</span>
      <small>"not applied yet"</small>
    }
  </div>
}
