// Turns the mouse, a pen or a finger into the hand. There's one hand, so a second finger is
// ignored.
import ./session { send }
import ./vector { Vector }

var pressed_id: Int? = none

pub fn down(event: PointerEvent) {
  if event.button != 0 or is_another(event) { return }
  @pressed_id = event.id
  move(event)
  send(:press)
}

pub fn move(event: PointerEvent) {
  if is_another(event) { return }
  pixel = Vector { x: event.x, y: event.y }
  send(if @pressed_id is none { :hover(pixel) } else { :move(pixel) })
}

pub fn up(event: PointerEvent) {
  if @pressed_id != event.id { return }
  @pressed_id = none
  send(:lift)
}

pub fn leave(event: PointerEvent) {
  if is_another(event) { return }
  if @pressed_id is none { send(:hover(none)) } else { let_go() }
}

pub fn let_go() {
  @pressed_id = none
  send(:withdraw)
}

fn is_another(event: PointerEvent) -> Bool { @pressed_id is some(id) and id != event.id }
