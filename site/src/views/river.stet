// A picture of the claim flowing past the clauses. The table under it has the same figures.
import ../rules/money { pounds }
import ../rules/operations { Operation }
import ../state/desk
import ../state/playback
import ./river_shapes { Scale, streams_at }

// A band that's shallower than this has no room for its name.
const least_named_depth = 6.0

live scale = Scale(desk.case.claimed(), desk.case.offer else 0)

pub view River() {
  payable = playback.so_far.payable.sum()

  <div
    class="river"
    role="img"
    aria-label="The claim of {pounds(desk.case.claimed())} narrows to {pounds(payable)}."
  >
    <div class="bank"><ItemNames/></div>
    <div class="water">
      for position, operation in playback.operations key position {
        <Reach position={position} operation={operation}/>
      }
      if desk.case.offer is some(offer) {
        <div
          class="offer"
          class.low={@scale.size_of(offer) < 2.0 * least_named_depth}
          style.top="{@scale.level_of(offer).round_to(2)}%"
        >
          <span class="offer-tag">"Offer {pounds(offer)}"</span>
        </div>
      }
    </div>
    <div class="bank">
      <p class="outflow" style.top="{@scale.level_of(payable).round_to(2)}%">
        <small>
          if playback.is_finished { "Payable" } else { "Payable so far" }
        </small>
        <b>{pounds(payable)}</b>
      </p>
    </div>
  </div>
}

view ItemNames() {
  for i, item in desk.case.items key i {
    depth = @scale.size_of(item.claimed)
    if depth < least_named_depth { continue }
    top = @scale.level_of(playback.so_far.claimed[i..].sum())
    <span class="name" style.top="{(top + depth / 2.0).round_to(2)}%">{item.name}</span>
  }
}

// The stretch of river under one step.
view Reach(position: Size, operation: Operation) {
  live streams = streams_at(playback.so_far, position, @scale)

  <svg
    viewBox="0 0 100 100"
    preserveAspectRatio="none"
    data-clause={operation.id()}
    class.waiting={position >= playback.applied}
  >
    <g class="bands">
      for i, stream in @streams key i { <path d={stream.band}/> }
    </g>
    <g class="ribbons">
      for i, stream in @streams key i { <path d={stream.ribbon}/> }
    </g>
  </svg>
}
