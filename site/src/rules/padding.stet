// Sharing an amount among some of the items is the same as sharing it among them all, if the others
// have nothing. So a category's limit can be shared without looking at other categories.
import ./clauses { fits_within }
import ./money { Pence }
import ./shares { is_shared_fairly }

pub spec fn is_rising(positions: [Size], end: Int) -> Bool {
  every later, position in positions {
    position < end and every earlier in 0..later { positions[earlier] < position }
  }
}

// `padded` has the amounts at those positions, and zero everywhere else.
spec fn is_padded(amounts: [Pence], positions: [Size], padded: [Pence]) -> Bool {
  amounts.size == positions.size
    and is_rising(positions, padded.size)
    and (every at, i in positions { padded[i] == amounts[at] })
    and every i, amount in padded { amount == 0 or positions.has(i) }
}

pub proof fn zeros_add_nothing(amounts: [Pence], positions: [Size], padded: [Pence]) {
  require is_padded(amounts, positions, padded)
  decreases padded.size
  claim amounts.sum() == padded.sum()

  if padded.size > 0 {
    kept = if positions.last() == padded.size - 1 { positions.size - 1 } else { positions.size }
    zeros_add_nothing(amounts[..kept], positions[..kept], padded[..padded.size - 1])
  }
}

pub proof fn zeros_bear_nothing(
  cut: [Pence],
  own: [Pence],
  positions: [Size],
  all_cut: [Pence],
  all_own: [Pence],
) {
  require is_padded(cut, positions, all_cut) and is_padded(own, positions, all_own)
  require all_cut.size == all_own.size and cut.sum() == all_cut.sum() and own.sum() == all_own.sum()
  require fits_within(cut, own) and is_shared_fairly(cut, own)
  claim fits_within(all_cut, all_own) and is_shared_fairly(all_cut, all_own)
}
