// Whether a click is under way. It's lost if its target moves between the press and the release.
import browser

pub var is_pressed = false

task follow_presses {
  // A finger's press and release come after it has lifted, and only as mouse events.
  window.on_mousedown(press => @is_pressed = press.button == 0, capture: true)
  window.on_mouseup(_ => @is_pressed = false, capture: true)

  // A press can also end on a disabled button, in a drag or a menu, or in another window.
  window.on_pointerup(_ => @is_pressed = false, capture: true)
  window.on_dragstart(_ => @is_pressed = false, capture: true)
  window.on_contextmenu(_ => @is_pressed = false, capture: true)
  window.on_blur(_ => @is_pressed = false)

  // If the browser kept the release to itself, Enter must still work.
  window.on_keydown(key => if not key.repeat { @is_pressed = false }, capture: true)
}
