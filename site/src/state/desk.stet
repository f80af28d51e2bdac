// The case that's open, and what follows from it.
import ../rules/examples { Example }
import ../rules/search

pub live case = Example.burst_pipe.case()
pub live order = @case.order()
pub live trial = search.try_current_order(@case)
