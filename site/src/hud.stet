// The figures and the buttons that lie over the kitchen while the night is being played.
import icons { Icon }
import widgets/shortcuts
import ./game
import ./rules/clock
import ./rules/hint
import ./rules/loaf
import ./rules/order
import ./sounds

pub view Hud() {
  <header class="hud">
    <div class="readouts"><Gauges/><Order/></div>
    <div class="switches">
      <Button
        class="round"
        aria-label="Mute"
        aria-pressed={sounds.is_muted}
        on.press={sounds.toggle()}
      >
        <Icon name={if sounds.is_muted { icons.volume_x } else { icons.volume_2 }}/>
      </Button>
      <Button class="round" aria-label="Pause" on.press={game.pause()}>
        <Icon name={icons.pause}/>
      </Button>
    </div>
  </header>
  <footer class="hud">
    <Advice/>
    <LumpButton/>
  </footer>
}

view LumpButton() {
  live planted = game.night.attached_blobs()
  live words: Text = if @planted > 0 { "Leave more ({@planted})" } else { "Leave a lump" }

  <Button
    class="lump"
    aria-label={@words}
    disabled={not game.night.can_leave_lump()}
    on.press={game.leave_lump()}
  >
    <Icon name={icons.scissors}/>
    <span class="words">{@words}</span>
    <span class="key" aria-hidden="true"><shortcuts.KeyCaps keys="space"/></span>
  </Button>
}

// A browser sends no click for a tap while another finger is steering. So this takes the end of
// the touch instead, and prevents any click that would follow it.
view Button(children: view(), on.press, ...button) {
  var is_lifted_inside = false

  <button
    ...
    on.click={on.press()}
    on.pointerdown={@is_lifted_inside = false}
    on.pointerup={
      @is_lifted_inside = 0.0 <= event.x <= event.width and 0.0 <= event.y <= event.height
    }
    on.touchend.prevent={if @is_lifted_inside { on.press() }}
  >
    children()
  </button>
}

view Gauges() {
  live lead = game.night.dough.lead()
  live left_behind = game.night.dough.blobs.size - @lead.size

  <dl class="gauges">
    <div>
      <dt id="day">{game.night.day.title}</dt>
      <dd id="time">{clock.time_of_night(game.night.day, game.night.ticks)}</dd>
    </div>
    <div>
      <dt>"Dough"</dt>
      <dd id="dough">{@lead.size.with_noun("blob", "blobs")}</dd>
    </div>
    <div class="rise">
      <dt>"Rise"</dt>
      <dd id="rise" style.background-size="{@lead.rise_percent()}% 3px">
        "{@lead.rise_percent()}%"
      </dd>
    </div>
    if @left_behind > 0 {
      <div>
        <dt>"Lumps"</dt>
        <dd id="left-behind">"+{@left_behind}"</dd>
      </div>
    }
  </dl>
}

view Order() {
  live so_far = loaf.bake_now(game.night)

  <ul class="order" aria-label="The baker's order">
    for part in order.parts(game.night.day) {
      is_met = part.is_met_by(@so_far)
      <li class.met={is_met}>
        <Icon name={if is_met { icons.circle_check } else { icons.circle }}/>
        <span class="sr-only">
          if is_met { "Met: " } else { "Not yet: " }
        </span>
        {part.goal}
        if part.reading(@so_far) is some(reading) { " " <small>"({reading})"</small> }
      </li>
    }
  </ul>
}

// A new hint has to hold for a moment before it's shown, so that the line doesn't flicker.
view Advice() {
  live current = hint.hint_for(game.night)
  var shown = hint.hint_for(game.night)

  task follow {
    restart on @current

    await sleep(300ms)
    @shown = @current
  }

  <p class="hint" role="status">
    if @shown == :steer and game.night.day.news() is some(news) { "{news} " }
    {@shown.words}
  </p>
}
