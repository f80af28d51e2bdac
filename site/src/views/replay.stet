// The screen where the clauses are applied one at a time.
import icons { Icon }
import ../rules/departure_words { step_title, title_of, what_was_done }
import ../rules/departures { Departure }
import ../rules/money { pounds }
import ../rules/working { show_working }
import ../state/desk
import ../state/playback
import ../state/screens
import ./clause_cards { ClauseCards, FixedCards }
import ./ledger_table { LedgerTable }
import ./river { River }

live is_departing = playback.listed_departure is not none

// A departure may have a step that isn't a clause.
live unit = if @is_departing { "step" } else { "clause" }

// Five steps, or a departure's six, leave less room for each. Every part makes way in its own
// sheet.
live is_crowded = playback.operations.size >= 5

pub view Replay() {
  <div class="replay" class.departing={@is_departing} class.crowded={@is_crowded}>
    if playback.listed_departure is some(listed) { <DepartureBanner departure={listed.departure}/> }
    <Controls/>
    <section class="panel stage" aria-label="The order of the clauses">
      if not playback.operations.is_empty() {
        if @is_departing {
          <FixedCards is_crowded={@is_crowded}/>
        } else {
          <ClauseCards is_crowded={@is_crowded}/>
        }
        <River/>
      } else if @is_departing {
        <p>"With its only deduction left out, the whole claim is paid."</p>
      } else {
        <p>"None of the policy’s deductions applies, so the whole claim is payable."</p>
      }
    </section>
    <section class="panel by-item" aria-label="Item by item">
      <LedgerTable is_crowded={@is_crowded} is_departing={@is_departing}/>
      <Balance/>
    </section>
    <LatestStep/>
  </div>
}

view DepartureBanner(departure: Departure) {
  <section class="panel banner">
    <div>
      <h2>"The insurer’s possible working: {title_of(departure, desk.case)}"</h2>
      <p>
        "This reaches the offer by {what_was_done(departure, desk.case)}. "
        "It doesn’t follow the policy’s terms, and it may be chance."
      </p>
    </div>
    <button
      on.click={
        playback.show_own_order()
        screens.jump_to(:replay)
      }
    >
      "Return to your order"
    </button>
  </section>
}

view Controls() {
  <div class="controls" role="group" aria-label="Replay controls">
    <button
      disabled={playback.applied == 0}
      data-tip="Go back to the claim"
      data-tip-keys="R"
      on.click={playback.go_to(0)}
    >
      <Icon name={icons.skip_back}/>"Rewind"
    </button>
    <button
      disabled={playback.applied == 0}
      data-tip="Take back one {@unit}"
      data-tip-keys="B"
      on.click={playback.back()}
    >
      <Icon name={icons.chevron_left}/>"Back"
    </button>
    <button
      disabled={playback.is_finished}
      data-tip="Apply one more {@unit}"
      data-tip-keys="N"
      on.click={playback.forward()}
    >
      "Next {@unit}"<Icon name={icons.chevron_right}/>
    </button>
    <button
      class="primary"
      disabled={playback.operations.is_empty()}
      data-tip="Play or pause the steps"
      data-tip-keys="P"
      on.click={playback.play_or_pause()}
    >
      if playback.play.running {
        <Icon name={icons.pause}/>"Pause"
      } else {
        <Icon name={icons.play}/>"Play"
      }
    </button>
    <p class="progress">
      "{playback.applied} of {playback.operations.size.with_noun(@unit, "{@unit}s")} applied"
    </p>
    if @is_departing {
      <button class="try-all" on.click={screens.jump_to(:orders)}>"List the departures"</button>
    } else if desk.order.size > 1 {
      <p class="hint">"Drag the clauses into another order, or"</p>
      <button class="try-all" on.click={screens.jump_to(:orders)}>
        <Icon name={icons.shuffle}/>"Try every order"
      </button>
    }
  </div>
}

// The page's first rule, written out so that the caseworker can see it hold.
view Balance() {
  ledger = playback.so_far

  <p class="balance">
    <b>{pounds(ledger.payable.sum())}</b>" payable + "
    <b>{pounds(ledger.deducted())}</b>" deducted = "
    <b>{pounds(ledger.claimed.sum())}</b>" claimed"
  </p>
}

view LatestStep() {
  latest = copy playback.so_far.steps.last()

  <section class="panel working" data-clause={latest?.operation.id()} aria-live="polite">
    if latest is some(step) {
      shown = show_working(desk.case, step)
      <h2>"Step {playback.applied}: {step_title(step.operation, desk.case)}"</h2>
      <p>{shown.rule}</p>
      if not shown.sums.is_empty() {
        <ul>
          for i, sum in shown.sums key i { <li>{sum}</li> }
        </ul>
      }
      <p><b>{shown.outcome}</b></p>
    } else {
      <h2>"The claim as it was made"</h2>
      <p>"Nothing has been taken off, so the whole {pounds(desk.case.claimed())} is payable."</p>
    }
  </section>
}
