// How far the replay has got. Only the number of steps is kept, and the ledger is worked out afresh
// from the case, so rewinding or reordering can't leave a stale deduction behind.
import ../rules/ledger { settle }
import ../rules/orders { Order }
import ./desk
import ./screens

const time_per_step = 1.8s

// This is none at the end, so that the replay stays there if a clause is added.
var stopped_at: Int? = none

pub live applied = min(@stopped_at else desk.order.size, desk.order.size)
pub live is_finished = @applied == desk.order.size
pub live so_far = settle(desk.case, desk.order[..@applied])

pub fn go_to(step: Int) {
  play.stop()
  show(step)
}

pub fn back() { go_to(@applied - 1) }
pub fn forward() { go_to(@applied + 1) }
pub fn finish() { go_to(desk.order.size) }

pub fn play_or_pause() {
  if play.running { play.stop() } else { play() }
}

// Makes this the case's order, and plays it from the start.
pub fn adopt(order: Order) {
  desk.reorder(order)
  screens.jump_to(:replay)
  finish()
  play()
}

// Plays the remaining steps, or all of them if there are none left.
pub action play() {
  skip if running

  show(if @is_finished { 0 } else { @applied + 1 })
  while not @is_finished {
    await sleep(time_per_step)
    show(@applied + 1)
  }
}

fn show(step: Int) {
  @stopped_at = if step >= desk.order.size { none } else { max(step, 0) }
}
