// The title, and the dialog that pauses the night.
import widgets/dialog
import widgets/shortcuts
import ./controls
import ./game
import ./nights

pub view Title() {
  <section class="title">
    <p class="eyebrow">"Someone left the lid loose"</p>
    <h1>"The Starter Gets Out"</h1>
    <p class="story">
      "You are a jar of sourdough, and the baker is asleep. Ooze across the kitchen to the proving "
      "basket before six, and morning will show what loaf you'd make."
    </p>
    <nights.Chooser chosen={game.night.day} on.choose={game.choose(value)}/>
    <nights.Brief day={game.night.day}/>
    <button class="primary" autofocus on.click={game.begin()}>"Push the lid"</button>
    <p class="small">"Press and hold where you want to go, or use the arrow keys."</p>
  </section>
}

pub view Pause() {
  <dialog.Dialog
    aria-label="Paused"
    class="pause"
    on.close={game.resume()}
    on.keydown={controls.ignore_repeats(event)}
  >
    <h2>"Resting"</h2>
    <nights.Brief day={game.night.day}/>
    <dl class="how">
      <dt>"Ooze"</dt>
      <dd>"Press and hold where you want to go, or use the arrow keys or WASD."</dd>
      <dt>"Cling"</dt>
      <dd>"Aim up at a wall or a shelf. You hold on until the ring over you runs out."</dd>
      <dt>"Grow"</dt>
      <dd>"Flour adds bulk. Warmth makes you tall and light, and a fall knocks the gas out."</dd>
      <dt>"Tear"</dt>
      <dd>
        "Leave a lump with its button or " <shortcuts.KeyCaps keys="space"/> ", press again for "
        "more, then pull away. "
        "You stay the largest of the pieces that you tear into, and a touch collects the rest. "
        if game.night.day.is_window_open() {
          "Tonight, lumps start to dry after 15 seconds."
        } else {
          "Lumps start to dry after half a minute."
        }
      </dd>
      <dt>"Bake"</dt>
      <dd>
        "Only your own piece goes into the loaf, at 8 g a blob, and an order needs the basket."
        if game.night.day.next() is some(next) {
          " Fill it, and your lumps become {next.title}'s jar."
        }
      </dd>
    </dl>
    <footer class="row">
      <button class="primary" autofocus on.click={game.resume()}>"Keep oozing"</button>
      <button on.click={game.sleep_until_morning()}>"Sleep until morning"</button>
      <button on.click={game.start_over()}>"Back to the jar"</button>
    </footer>
  </dialog.Dialog>
}
