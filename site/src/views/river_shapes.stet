// The geometry of the river. The claim flows from left to right in a band for each item, and at
// each clause a ribbon leaves each band for the top edge. Each clause has a square of 100 by 100.
import ../rules/ledger { Ledger }
import ../rules/money { Pence }

// The space above the river is for the ribbons to turn in.
const full_depth = 86.0

// Turns money into distance.
pub type Scale { most: Pence }

// The offer's line has to fit too, even if it's more than the claim.
pub fn Scale.new(claimed: Pence, offer: Pence) -> Scale {
  Scale { most: max(max(claimed, offer), 1) }
}

pub fn Scale.size_of(self, amount: Int) -> F64 { full_depth * F64(amount) / F64(@most) }

// How far from the top the surface is, when the river holds this much.
pub fn Scale.level_of(self, amount: Int) -> F64 { 100.0 - @size_of(amount) }

// One item's way past one clause, as two SVG paths.
pub data Stream { band: Text, ribbon: Text }

// A clause that hasn't been applied yet is drawn as taking nothing.
pub fn streams_at(ledger: Ledger, position: Size, scale: Scale) -> List<Stream> {
  if ledger.steps.get(position) is some(step) { return streams(step.before, step.taken, scale) }
  streams(ledger.payable, ledger.payable.map(_ => Pence(0)), scale)
}

fn streams(before: [Pence], taken: [Pence], scale: Scale) -> List<Stream> {
  var entering = scale.level_of(before.sum()), leaving = scale.level_of(before.sum() - taken.sum())
  var mouth = 55.0 - scale.size_of(taken.sum()) / 2.0
  var drawn = List<Stream>()
  for i, balance in before {
    (lost, kept) = (scale.size_of(taken[i]), scale.size_of(balance - taken[i]))
    drawn.push(Stream {
      band: band(entering + lost, leaving, kept),
      ribbon: ribbon(entering, mouth, lost),
    })

    entering += lost + kept
    leaving += kept
    mouth += lost
  }

  drawn
}

// A band's upper edge is at `from` on the left, and at `to` on the right.
fn band(from: F64, to: F64, depth: F64) -> Text {
  (upper_left, upper_right) = (from.to_fixed(2), to.to_fixed(2))
  (lower_left, lower_right) = ((from + depth).to_fixed(2), (to + depth).to_fixed(2))
  "M0,{upper_left} C50,{upper_left} 50,{upper_right} 100,{upper_right} "
    + "L100,{lower_right} C50,{lower_right} 50,{lower_left} 0,{lower_left} Z"
}

// A ribbon starts at `from` on the left edge, and turns to meet the top edge at `mouth`.
fn ribbon(from: F64, mouth: F64, width: F64) -> Text {
  (upper, lower) = (from.to_fixed(2), (from + width).to_fixed(2))
  (near, far) = (mouth.to_fixed(2), (mouth + width).to_fixed(2))
  "M0,{upper} Q{near},{upper} {near},0 L{far},0 Q{far},{lower} 0,{lower} Z"
}
