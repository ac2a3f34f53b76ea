import browser
import ./controls
import ./game
import ./hud

view Page() {
  <main on.keydown={_ = controls.key_down(event)} on.keyup={controls.key_up(event)}>
    <canvas
      class="kitchen"
      role="img"
      aria-label="The kitchen"
      on.mount={await game.run(element)}
      on.pointerdown={controls.pointer_down(event)}
      on.pointermove={controls.pointer_move(event)}
      on.pointerup={controls.pointer_up(event)}
      on.pointercancel={controls.pointer_up(event)}
    ></canvas>
    <hud.Gauges/>
  </main>
}
