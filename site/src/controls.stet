// What the player is holding down: a pointer on the picture, or the keys.
import browser
import ./art/camera { Camera }
import ./rules/vector { Vector, xy }

// The keys draw the dough toward a point this far ahead of it.
const key_lead = 150.0

data Press { id: Int, pixel: Vector }

// The newest is last.
var presses = List<Press>()
var held_keys = Set<Text>()

// Whether the page has been pinched open, by enough to push anything off the screen.
pub var is_zoomed = false

// Keys are known by where they are, so WASD works on any layout and with Shift or Caps Lock.
table direction_of(code: Str) -> Vector? {
  "ArrowLeft" or "KeyA"  => xy(-1.0, 0.0)
  "ArrowRight" or "KeyD" => xy(1.0, 0.0)
  "ArrowUp" or "KeyW"    => xy(0.0, -1.0)
  "ArrowDown" or "KeyS"  => xy(0.0, 1.0)
  else                   => none
}

// The place in the kitchen that the dough is being drawn toward, if any.
pub fn aim(camera: Camera, center: Vector) -> Vector? {
  if @presses.last() is some(press) { return camera.to_kitchen(press.pixel) }
  if @held_keys.size == 0 { return none }
  var way = Vector {}
  for code in @held_keys { way += direction_of(code) else Vector {} }
  center + way.unit() * key_lead
}

// Returns whether it's a press that steers. The newest finger takes over until it's lifted.
pub fn pointer_down(event: PointerEvent) -> Bool {
  if event.button != 0 { return false }
  @presses.push(Press { id: event.id, pixel: xy(event.x, event.y) })
  true
}

pub fn pointer_move(event: PointerEvent) {
  for edit press in @presses {
    if press.id == event.id { press.pixel = xy(event.x, event.y) }
  }
}

pub fn pointer_up(event: PointerEvent) { @presses.retain(press => press.id != event.id) }

// Returns whether it's a key that steers.
pub fn key_down(event: KeyEvent) -> Bool {
  if direction_of(event.code) is none or event.ctrl or event.meta or event.alt { return false }
  event.prevent_default()
  @held_keys.add(event.code)
  true
}

pub fn key_up(event: KeyEvent) { @held_keys.swap_remove(event.code) }

// A browser presses a button or closes a dialog again each time that a held key repeats.
pub fn ignore_repeats(event: KeyEvent) {
  if event.repeat and event.key is "Enter" | "Escape" { event.prevent_default() }
}

pub fn let_go() {
  @presses.clear()
  @held_keys = Set<Text>()
}

// A key or a button that's let go in another window is never reported.
task let_go_on_blur {
  loop {
    await Window.wait_for(["blur"])
    let_go()
  }
}

task follow_the_zoom {
  viewport = window.visual_viewport else return
  loop {
    @is_zoomed = viewport.scale > 1.005
    _ = await viewport.next_resize()
  }
}

test direction_of {
  "ArrowLeft"  => xy(-1.0, 0.0)
  "ArrowRight" => xy(1.0, 0.0)
  "ArrowUp"    => xy(0.0, -1.0)
  "ArrowDown"  => xy(0.0, 1.0)
  "KeyW"       => xy(0.0, -1.0)
  "KeyA"       => xy(-1.0, 0.0)
  "KeyS"       => xy(0.0, 1.0)
  "KeyD"       => xy(1.0, 0.0)
  "Space"      => none
}
