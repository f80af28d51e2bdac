// The clauses in their order, as cards that can be dragged or moved with the keys. A departure's
// steps have cards that stay where they are.
import extra/sortable { Sortable }
import ../rules/clauses { Clause }
import ../rules/departure_words { step_title }
import ../rules/money { pounds }
import ../rules/operations { Operation }
import ../state/desk
import ../state/playback

pub view ClauseCards(is_crowded: Bool) {
  <Sortable
    items={desk.order}
    id={clause => clause}
    name={clause => "{clause.title}"}
    label="Clauses, in the order that they apply"
    flow={:across}
    class="clause-cards"
    class.crowded={is_crowded}
    on.move={move_clause(value)}
  >
    view row(clause) { <Card operation={:by_terms(clause)}/> }
  </Sortable>
}

pub view FixedCards(is_crowded: Bool) {
  <ol
    class="clause-cards fixed"
    class.crowded={is_crowded}
    aria-label="Steps, in the order that they apply"
  >
    for operation in playback.operations key operation.id() {
      <li><Card operation={operation}/></li>
    }
  </ol>
}

fn move_clause(move: sortable.Move<Clause>) {
  var order = copy desk.order
  move.apply(edit order, clause => clause)
  desk.reorder(order)
}

view Card(operation: Operation) {
  position = playback.operations.find(operation) else return

  <div class="clause-card" data-clause={operation.id()} class.applied={position < playback.applied}>
    <b class="title">"{position + 1}. {step_title(operation, desk.case)}"</b>
    if playback.so_far.steps.get(position) is some(step) {
      <span class="taken">{money.deduction(step.taken.sum())}</span>
      <small>"leaves {pounds(step.after().sum())}"</small>
    } else {
      <span class="taken" aria-hidden="true">"…"</span>
      <small>"not applied yet"</small>
    }
  </div>
}
