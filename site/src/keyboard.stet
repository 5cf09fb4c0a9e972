// Lets the keyboard do all that the pointer can.
import widgets/shortcuts
import ./session { send }
import ./tool { Tool }
import ./vector { Vector }

pub const instructions = "Arrows move the hand, and Shift goes faster. Space presses and lets go."

pub const mend_key: shortcuts.Keys = "m"

type Shortcut = choose(Tool) | mend

var listener = shortcuts.Listener()

pub fn key_of(tool: Tool) -> shortcuts.Keys { "{Int(tool) + 1}" }

// These work wherever the focus is.
pub fn run_shortcut(event: KeyEvent) {
  var commands = Tool.all.map(tool => {
    shortcuts.Command { id: Shortcut.choose(tool), label: tool.label, keys: key_of(tool) }
  })

  commands.push(shortcuts.Command { id: Shortcut.mend, label: "Mend", keys: mend_key })
  match @listener.press(event, commands) {
    some(:choose(tool)) => session.choose_tool(tool)
    // A key that's held down would wipe out what its first press had to say.
    some(:mend) => if not event.repeat { send(:mend) }
    none => return
  }
}

// These work while the blanket has the focus.
pub fn steer(event: KeyEvent) {
  if event.ctrl or event.alt or event.meta { return }
  step = if event.shift { 4.0 } else { 1.0 }
  match event.key {
    "ArrowLeft" => send(:nudge(Vector { x: -step }))
    "ArrowRight" => send(:nudge(Vector { x: step }))
    "ArrowUp" => send(:nudge(Vector { y: -step }))
    "ArrowDown" => send(:nudge(Vector { y: step }))
    " " | "Enter" => if not event.repeat { send(:press_or_lift) }
    "Escape" => send(:lift)
    else => return
  }

  event.prevent_default()
}
