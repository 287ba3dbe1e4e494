// The keyboard. One list feeds both the keys and their help, so the two can't disagree.
import widgets/shortcuts { Command, Listener }
import ./advice
import ./controls { Tool }
import ./game
import ./numbers { Number }
import ./selection { Arrow }

pub type Action =
  | enter(Number)
  | pick
  | tool(Tool)
  | hint
  | combine
  | erase
  | deselect
  | undo
  | redo

pub const commands: List<Command<Action>> = [
  Command { id: :tool(:write), label: "Write numbers", keys: "w" },
  Command { id: :tool(:pencil), label: "Make pencil marks", keys: "p" },
  Command { id: :tool(:group), label: "Draw groups", keys: "g" },
  Command { id: :hint, label: "Ask for a hint", keys: "h" },
  Command { id: :combine, label: "Combine your groups", keys: "c" },
  Command { id: :erase, label: "Erase", keys: "backspace" },
  Command { id: :deselect, label: "Select nothing", keys: "escape" },
  Command { id: :undo, label: "Undo", keys: "mod+z" },
  Command { id: :redo, label: "Redo", keys: "mod+shift+z" },
]

var listener = Listener()

pub fn press(event: KeyEvent) {
  if @listener.press(event, commands) is some(action) { return run(action, event) }
  if event.in_text_field or event.ctrl or event.meta or event.alt { return }
  if arrow_of(event.key) is some(arrow) {
    event.prevent_default()
    Window.focus("board")
    controls.move(arrow, event.shift)
  } else if event.key == "Delete" {
    run(:erase, event)
  } else if Number.of(event.key.to_int() else -1) is some(number) {
    run(:enter(number), event)
  }
}

pub fn press_space_on_board(event: KeyEvent) { run(:pick, event) }

table arrow_of(key: Str) -> Arrow? {
  "ArrowLeft"  => some(:left)
  "ArrowRight" => some(:right)
  "ArrowUp"    => some(:up)
  "ArrowDown"  => some(:down)
  else         => none
}

fn run(action: Action, event: KeyEvent) {
  // A second press takes a number out, erases the next layer or gives away a hint's answer.
  if event.repeat and action is not :undo | :redo { return }
  match action {
    :enter(number) => controls.enter(number)
    :pick => controls.pick_at_cursor()
    :tool(tool) => controls.choose_tool(tool)
    :hint => advice.ask()
    :combine => advice.combine()
    :erase => controls.erase()
    :deselect => controls.deselect()
    :undo => game.undo()
    :redo => game.redo()
  }
}
