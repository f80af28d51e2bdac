pub table Screen | title: Str {
  facts          | "The case"
  replay         | "Replay"
  orders         | "Every order"
  letter         | "Letter"
}

pub var current = Screen.replay

pub fn show(screen: Screen) { @current = screen }

// For a button that leads to another screen. The button goes, so the new screen takes the focus.
pub fn jump_to(screen: Screen) {
  show(screen)
  Window.focus("top")
  Window.scroll_to("top")
}
