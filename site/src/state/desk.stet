// The case that's open, and what follows from it.
import ../rules/cases { Case }
import ../rules/examples { Example }
import ../rules/orders { Order }
import ../rules/search

pub var case = Example.burst_pipe.case()
pub live order = @case.order()
pub live trial = search.try_current_order(@case)
pub live trials = search.try_every_order(@case)

pub fn change(make_change: fn(edit Case)) {
  var changed = copy @case
  make_change(edit changed)
  @case = changed
}

pub fn reorder(wanted: Order) { change(it => it.arrangement = copy wanted) }
