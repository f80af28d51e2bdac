// Every order as a dot, on a line that runs from the least that's paid or offered to the most.
import ../rules/findings { in_words }
import ../rules/money { Pence, pounds }
import ../rules/search { Trial }
import ../state/desk
import ../state/playback

// Dots that are closer than this, as a percentage of the line, are stacked.
const dot_spacing = 3.0

data Axis { least: Pence, most: Pence }
data Dot { trial: Trial, across: F64, height: Int }

pub view Spread() {
  live axis = axis_for(desk.trials, desk.case.offer)
  live dots = stack_dots(desk.trials, @axis)
  live tallest = @dots.map(dot => dot.height).max() else 0

  <figure class="spread">
    <div class="plot" style.--tallest={@tallest}>
      if desk.case.offer is some(offer) {
        <div class="offer" style.left="{@axis.place_of(offer)}%"><span>"Offer"</span></div>
      }
      for dot in @dots key dot.trial.order { <DotButton dot={dot}/> }
    </div>
    <div class="ends"><span>{pounds(@axis.least)}</span><span>{pounds(@axis.most)}</span></div>
    <figcaption>
      "Each dot is an order, which you can press to replay. "
      "A tick explains the offer, and the ring is your order."
    </figcaption>
  </figure>
}

// The table has a button for each order too, so these are left out of the Tab key's round.
view DotButton(dot: Dot) {
  description = "{pounds(dot.trial.pays)}: {in_words(dot.trial.order)}"

  <button
    class="plain dot"
    class.explains={dot.trial.verdict == :explains}
    class.current={dot.trial.order == desk.order}
    style.left="{dot.across}%"
    style.--height={dot.height}
    tabindex="-1"
    aria-label={description}
    data-tip={description}
    on.click={playback.adopt(dot.trial.order)}
  >
    if dot.trial.verdict == :explains { "✓" }
  </button>
}

fn axis_for(trials: [Trial], offer: money.Amount?) -> Axis {
  var amounts = trials.map(trial => trial.pays)
  if offer is some(offered) { amounts.push(offered) }
  amounts.sort()
  Axis { least: amounts[0], most: amounts[amounts.size - 1] }
}

fn Axis.place_of(self, amount: Pence) -> F64 {
  if @least == @most { return 50.0 }
  (100.0 * F64(amount - @least) / F64(@most - @least)).round_to(2)
}

// Each dot rests as low as it can without touching another.
fn stack_dots(trials: [Trial], axis: Axis) -> List<Dot> {
  var placed = List<Dot>()
  for trial in trials {
    across = axis.place_of(trial.pays)
    near = placed.filter(dot => (dot.across - across).abs() < dot_spacing)
    var height = 0
    while near.any(dot => dot.height == height) { height += 1 }
    placed.push(Dot { trial, across, height })
  }

  placed
}
