// The page: one canvas, with whatever the phase of the night calls for laid over it.
import browser
import widgets/shortcuts { Command }
import ./controls
import ./game
import ./hud
import ./menus
import ./morning
import ./rules/dough { Dough }
import ./rules/flour
import ./rules/night { Night }
import ./sounds { BrowserSpeaker, Speaker }

with Speaker = BrowserSpeaker {}

// The claims on a tick would mean little if the page could change the dough some other way.
claim never uses Dough.feed except [Night.step]
claim never uses Dough.feed except [flour.graze]
claim never uses Dough.shed_crust except [Night.step]
claim never uses Dough.expose except [Night.step]
claim never uses Dough.move except [Night.step, Night.new]
claim never uses Dough.plant except [Night.step, Night.leave_lump]
claim never uses Dough.plant_also except [Night.leave_lump]

// No sound goes around the one place that heeds Mute.
claim never uses Speaker.start except [sounds.ring]

type Action = leave_lump | pause

const commands: List<Command<Action>> = [
  Command { id: :leave_lump, label: "Leave a lump", keys: "space" },
  Command { id: :pause, label: "Pause", keys: "escape" },
  Command { id: :pause, label: "Pause", keys: "p" },
]

var listener = shortcuts.Listener()

// Steering from the title starts the night, as its words say.
fn press_key(event: KeyEvent) {
  controls.ignore_repeats(event)
  if game.phase is :title | :playing and controls.key_down(event) { game.begin() }
  if game.phase != :playing { return }

  // Steering ignores Shift, so the commands do too.
  action = @listener.press(KeyEvent { ..event, shift: false }, commands) else return
  if event.repeat { return }
  match action {
    :leave_lump => game.leave_lump()
    :pause => game.pause()
  }
}

fn press_picture(event: PointerEvent) {
  if game.phase is :title | :playing and controls.pointer_down(event) { game.begin() }
}

view Page() {
  <main class="dark" on.keydown={press_key(event)} on.keyup={controls.key_up(event)}>
    <canvas
      class="kitchen"
      class.zoomed={controls.is_zoomed}
      role="img"
      aria-label="The kitchen"
      on.mount={await game.run(element)}
      on.pointerdown={press_picture(event)}
      on.pointermove={controls.pointer_move(event)}
      on.pointerup={
        controls.pointer_up(event)
        sounds.wake()
      }
      on.pointercancel={controls.pointer_up(event)}
      on.contextmenu={event.prevent_default()}
    ></canvas>
    if game.phase == :title { <menus.Title/> }
    if game.phase is :playing | :paused { <hud.Hud/> }
    if game.phase == :paused { <menus.Pause/> }
    if game.phase == :morning { <morning.Morning/> }
  </main>
}
