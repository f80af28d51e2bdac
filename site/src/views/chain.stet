// An order of the clauses, on one line.
import ../rules/orders { Order }

// `children` come after the last clause.
pub view Chain(order: Order, children: view()) {
  <span class="chain">
    for position, clause in order key clause {
      if position > 0 { <span class="muted" aria-hidden="true">"→"</span> }
      <span data-clause={clause}>{clause.title}</span>
    }
    if order.is_empty() { "No deductions" }
    children()
  </span>
}
