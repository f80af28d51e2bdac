// Which clauses a case has in force, and the order that the caseworker has them in.
part of cases

pub fn Case.clauses_in_force(self) -> List<Clause> {
  claim terminates
  claim never panics
  claim every clause: Clause { result.has(clause) == clause.is_in_force(self) }
  claim result.all_distinct(clause => clause)

  Clause.all.filter(clause => clause.is_in_force(self))
}

// The clauses that are in force, as the caseworker has arranged them. A new one goes after those,
// but the sum insured stays last until it's moved.
pub fn Case.order(self) -> Order {
  claim is_permutation(result, @clauses_in_force())
  claim if is_permutation(@arrangement, @clauses_in_force()) { result == @arrangement }
  claim every at, clause in result { not @stays_last(clause) or at == result.size - 1 }

  // A clause that comes or goes doesn't shuffle the others.
  claim every later in 0..result.size {
    every earlier in 0..later {
      if not @stays_last(result[later]) and @arrangement.find(result[later]) is some(place) {
        @arrangement[..place].has(result[earlier])
      }
    }
  }

  @clauses_in_force().sorted_by(clause => {
    if @stays_last(clause) { return @arrangement.size + 1 }
    @arrangement.find(clause) else @arrangement.size
  })
}

// The sum insured does, unless the caseworker has put it before another clause.
fn Case.stays_last(self, clause: Clause) -> Bool {
  claim result
    == (clause == :sum_insured
      and every at in 1..@arrangement.size { @arrangement[at - 1] != clause })

  if clause != :sum_insured { return false }
  place = @arrangement.find(clause) else return true
  place == @arrangement.size - 1
}
