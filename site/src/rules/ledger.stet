// A settlement that's built up one clause at a time. Only this file can make or change a Ledger, so
// every one that the page holds keeps the rules below.
import ./cases { Case, max_items }
import ./clauses { Clause, fits_within }
import ./money { Pence }
import ./operations { Operation, by_terms }

// One deduction being made. Both lists have an amount for each of the case's items.
pub type Step {
  pub readonly operation: Operation,
  pub readonly before: List<Pence>,
  pub readonly taken: List<Pence>,
}
  claim fits_within(@taken, @before)

pub fn Step.after(self) -> List<Pence> {
  claim result.size == @before.size
  claim every i, balance in @before { result[i] == balance - @taken[i] }
  claim result.sum() == @before.sum() - @taken.sum()

  var balances = List<Pence>()
  for i, balance in @before { balances.push(balance - @taken[i]) }
  balances
}

pub type Ledger {
  pub readonly claimed: List<Pence>,
  pub readonly steps: List<Step>,
  pub readonly payable: List<Pence>,
}
  claim @payable.size == @claimed.size and every step in @steps { step.taken.size == @claimed.size }
  // The amount payable plus all deductions equals the claim, in total and for each item.
  claim @payable.sum() + @steps.sum(step => step.taken.sum()) == @claimed.sum()
  claim every i, amount in @claimed { @payable[i] + @steps.sum(step => step.taken[i]) == amount }
  // Each step starts from what the last one left.
  claim every at, step in @steps {
    every i, amount in @claimed {
      step.before[i] + @steps[..at].sum(done => done.taken[i]) == amount
    }
  }
  // No item falls below zero.
  claim every i, amount in @claimed { amount - @steps.sum(step => step.taken[i]) >= 0 }
  // No clause applies twice, in any form, and at most one step belongs to no clause.
  claim every later in 0..@steps.size {
    every earlier in 0..later {
      @steps[earlier].operation.clause() != @steps[later].operation.clause()
    }
  }

pub fn Ledger.order(self) -> List<Clause> { @steps.filter_map(step => step.operation.clause()) }

pub spec fn Ledger.operations(self) -> List<Operation> { @steps.map(step => step.operation) }

pub fn Ledger.deducted(self) -> Pence {
  claim result + @payable.sum() == @claimed.sum()

  @steps.sum(step => step.taken.sum())
}

// Applies the clauses in turn, and skips any that comes up again.
pub fn settle(case: Case, order: [Clause]) -> Ledger {
  require case.items.size <= max_items
  claim terminates
  claim never panics
  claim result.claimed == case.amounts_claimed()
  claim result.claimed.sum() == case.claimed()
  claim if order.all_distinct(clause => clause) { result.order() == order }
  claim result.follows_terms(case)

  // Once the sum insured has been applied, no later clause can lift the payment back over it.
  claim if case.sum_insured is some(insured) and order.has(:sum_insured) {
    result.payable.sum() <= insured
  }

  work_through(case, by_terms(order))
}

// Settles the case by operations that may depart from its terms. The replay rewinds by working
// through fewer of them.
pub fn work_through(case: Case, operations: [Operation]) -> Ledger {
  require case.items.size <= max_items
  claim terminates
  claim never panics
  claim result.claimed == case.amounts_claimed()
  claim result.claimed.sum() == case.claimed()
  claim if operations.all_distinct(each => each.clause()) { result.operations() == operations }
  claim every step in result.steps {
    operations.has(step.operation) and step.operation.takes(step.taken, step.before, case)
  }

  claim if case.sum_insured is some(insured) and operations.has(:by_terms(:sum_insured)) {
    result.payable.sum() <= insured
  }

  claim every step in result.steps { step.operation.spares_agreed(step.taken, case) }
  claim result.honours_agreement(case)

  claimed = case.amounts_claimed()
  var ledger = Ledger { claimed, steps: [], payable: claimed }
  for at, operation in operations {
    invariant if operations.all_distinct(each => each.clause()) {
      ledger.operations() == operations[..at]
    }

    invariant every step in ledger.steps {
      operations.has(step.operation) and step.operation.takes(step.taken, step.before, case)
    }

    invariant not operations[..at].has(:by_terms(:sum_insured)) or ledger.has_applied(:sum_insured)
    invariant ledger.keeps_to_sum_insured(case)
    invariant every step in ledger.steps { step.operation.spares_agreed(step.taken, case) }
    invariant ledger.honours_agreement(case)

    ledger.apply(case, operation)
  }

  ledger
}

// Each step took what its clause says that it should.
pub spec fn Ledger.follows_terms(self, case: Case) -> Bool {
  every step in @steps {
    step.operation is :by_terms(clause) and clause.takes(step.taken, step.before, case)
  }
}

spec fn Ledger.keeps_to_sum_insured(self, case: Case) -> Bool {
  if case.ceiling() is some(insured) and @has_applied(:sum_insured) { @payable.sum() <= insured }
}

// Each agreed item is paid in full, unless the agreed items alone are over the sum insured.
spec fn Ledger.honours_agreement(self, case: Case) -> Bool {
  if @claimed.size != case.items.size { return false }
  (case.sum_insured is some(insured) and case.only_agreed(@claimed).sum() > insured)
    or case.only_agreed(@payable) == case.only_agreed(@claimed)
}

fn Ledger.has_applied(self, clause: Clause?) -> Bool {
  @steps.any(step => step.operation.clause() == clause)
}

fn Ledger.apply(edit self, case: Case, operation: Operation) {
  require @claimed.size == case.items.size
  claim if (old self).keeps_to_sum_insured(case) { @keeps_to_sum_insured(case) }
  claim if (old self).honours_agreement(case) { @honours_agreement(case) }

  if @has_applied(operation.clause()) { return }
  step = Step { operation, before: @payable, taken: operation.deductions(case, @payable) }
  @payable = step.after()
  @steps.push(step)
}
