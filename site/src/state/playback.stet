// How far the replay has got. Only the number of steps is kept, and the ledger is worked out afresh
// from the case, so rewinding or reordering can't leave a stale deduction behind.
import ../rules/cases { Case }
import ../rules/listed_departures { ListedDeparture }
import ../rules/ledger { work_through }
import ../rules/operations { by_terms, departing_by }
import ../rules/orders { Order }
import ./desk
import ./screens

const time_per_step = 1.8s

// This is none at the end, so that the replay stays there if a clause is added.
var stopped_at: Int? = none

// The last departure to be replayed, and the case that it was found in.
var replayed: (ListedDeparture, Case)? = none

// What's being replayed in place of the caseworker's order. It's never drawn with another case.
pub live listed_departure: ListedDeparture? = match @replayed {
  some((found, case)) if case == desk.case => found
  else => none
}

// What each step does, whether or not it has been applied yet.
pub live operations = if @listed_departure is some(found) {
  departing_by(found.departure, found.order)
} else {
  by_terms(desk.order)
}

pub live applied = min(@stopped_at else @operations.size, @operations.size)
pub live is_finished = @applied == @operations.size
pub live so_far = work_through(desk.case, @operations[..@applied])

// Otherwise undoing the change would bring the departure back.
task forget_stale_departure {
  restart on desk.case

  if @replayed is not none and @listed_departure is none { show_own_order() }
}

pub fn go_to(step: Int) {
  play.stop()
  show(step)
}

pub fn back() { go_to(@applied - 1) }
pub fn forward() { go_to(@applied + 1) }

// Shows the whole of the caseworker's own calculation.
pub fn show_own_order() {
  @replayed = none
  go_to(@operations.size)
}

pub fn play_or_pause() {
  if play.running { play.stop() } else { play() }
}

// Makes this the case's order, and plays it from the start.
pub fn adopt(order: Order) {
  desk.reorder(order)
  @replayed = none
  play_from_start()
}

// Plays a departure from the start, and leaves the case as it is.
pub fn replay(found: ListedDeparture) {
  @replayed = (found, desk.case)
  play_from_start()
}

fn play_from_start() {
  screens.jump_to(:replay)
  go_to(@operations.size)
  play()
}

// Plays the remaining steps, or all of them if there are none left.
pub action play() {
  skip if running

  show(if @is_finished { 0 } else { @applied + 1 })
  while not @is_finished {
    await sleep(time_per_step)
    show(@applied + 1)
  }
}

fn show(step: Int) {
  @stopped_at = if step >= @operations.size { none } else { max(step, 0) }
}
