// The keyboard's shortcuts. The arrow keys are left to the tabs and to the clauses' cards.
import widgets/shortcuts { Command }
import ./filing
import ./playback
import ./screens

type Action = undo | redo | rewind | back | next | play

const everywhere: List<Command<Action>> = [
  Command { id: Action.undo, label: "Undo", keys: "mod+z" },
  Command { id: Action.redo, label: "Redo", keys: "mod+shift+z" },
]

const in_replay: List<Command<Action>> = [
  Command { id: Action.rewind, label: "Rewind", keys: "r" },
  Command { id: Action.back, label: "Back", keys: "b" },
  Command { id: Action.next, label: "Next clause", keys: "n" },
  Command { id: Action.play, label: "Play or pause", keys: "p" },
]

var listener = shortcuts.Listener()

live available = if screens.current == :replay { everywhere + in_replay } else { everywhere }

pub fn press(event: KeyEvent) {
  chosen = @listener.press(event, @available) else return
  match chosen {
    :undo => filing.retrace(:undo)
    :redo => filing.retrace(:redo)
    :rewind => playback.go_to(0)
    :back => playback.back()
    :next => playback.forward()
    :play => playback.play_or_pause()
  }
}
