// The orders as dots, on a line that runs from the least that's paid or offered to the most.
import ../rules/findings { in_words }
import ../rules/money { Pence, pounds }
import ../rules/search { Trial }
import ../state/desk
import ../state/playback

// Dots that are closer than this, as a percentage of the line, are stacked.
const dot_spacing = 3.0
const counted_dot_spacing = 10.0

// More orders than this would stack higher than a screen. So those within one stretch of the line
// share a dot, which is larger and shows their count.
const most_single_dots = 24
const stretch = 5.0

data Axis { least: Pence, most: Pence }

// A dot has at least one trial. Those that pay most come first.
data Dot { trials: List<Trial>, across: F64, height: Int }

live is_counted = desk.trials.size > most_single_dots

pub view Spread() {
  live axis = axis_for(desk.trials, desk.case.offer)
  live dots = if @is_counted {
    stack_dots(gather(desk.trials, @axis), @axis, counted_dot_spacing)
  } else {
    stack_dots(desk.trials.map(trial => [trial]), @axis, dot_spacing)
  }

  live tallest = @dots.map(dot => dot.height).max() else 0

  <figure class="spread" class.counted={@is_counted}>
    <div class="plot" style.--tallest={@tallest}>
      if desk.case.offer is some(offer) {
        <div class="offer" style.left="{@axis.place_of(offer)}%">
          <span class="offer-tag">"Offer"</span>
        </div>
      }
      for dot in @dots key dot.trials[0].order { <DotButton dot={dot}/> }
    </div>
    <div class="ends"><span>{pounds(@axis.least)}</span><span>{pounds(@axis.most)}</span></div>
    <figcaption>
      if @is_counted {
        "Each dot counts the orders that pay about the same. Press it to replay one of them. "
        "A tick explains the offer, and the ring has your order in it."
      } else {
        "Each dot is an order, which you can press to replay. "
        "A tick explains the offer, and the ring is your order."
      }
    </figcaption>
  </figure>
}

// The table has a button for each order too, so these are left out of the Tab key's round.
view DotButton(dot: Dot) {
  description = describe(dot.trials)
  chosen = dot.trials.first_where(trial => trial.order == desk.order) else dot.trials[0]

  <button
    class="plain dot"
    class.explains={chosen.verdict == :explains}
    class.current={chosen.order == desk.order}
    style.left="{dot.across}%"
    style.--height={dot.height}
    tabindex="-1"
    aria-label={description}
    data-tip={description}
    on.click={playback.adopt(chosen.order)}
  >
    if chosen.verdict == :explains { "✓" } else if @is_counted { "{dot.trials.size}" }
  </button>
}

fn describe(trials: [Trial]) -> Text {
  (most, least) = (pounds(trials[0].pays), pounds(trials[trials.size - 1].pays))
  if trials is [only] { return "{most}: {in_words(only.order)}" }
  "{trials.size} orders pay {if least == most { most } else { "from {least} to {most}" }}"
}

fn axis_for(trials: [Trial], offer: money.Amount?) -> Axis {
  var amounts = trials.map(trial => trial.pays)
  if offer is some(offered) { amounts.push(offered) }
  amounts.sort()
  Axis { least: amounts[0], most: amounts[amounts.size - 1] }
}

fn Axis.place_of(self, amount: Pence) -> F64 {
  if @least == @most { return 50.0 }
  (100.0 * F64(amount - @least) / F64(@most - @least)).round_to(2)
}

// A miss never shares a dot with a match, or with a miss on the other side of the offer.
fn gather(trials: [Trial], axis: Axis) -> List<List<Trial>> {
  groups = trials.group_by(trial => {
    along = (axis.place_of(trial.pays) / stretch).to_int_clamped(0, 100)
    (along, trial.verdict == :explains, trial.verdict is :pays_more(_))
  })

  groups.values()
}

// Each dot is midway between its amounts, and rests as low as it can without touching another.
fn stack_dots(groups: [List<Trial>], axis: Axis, spacing: F64) -> List<Dot> {
  var placed = List<Dot>()
  for trials in groups {
    across = axis.place_of((trials[0].pays + trials[trials.size - 1].pays) / 2)
    near = placed.filter(dot => (dot.across - across).abs() < spacing)
    var height = 0
    while near.any(dot => dot.height == height) { height += 1 }
    placed.push(Dot { trials, across, height })
  }

  placed
}
