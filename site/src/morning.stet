// What the baker finds: the loaf, and the story of the night.
import browser
import icons { Icon }
import json { Json }
import storage
import ./art/bread
import ./art/brush { Brush }
import ./game
import ./nights
import ./outcome
import ./progress
import ./rules/clock
import ./rules/day { Day }
import ./rules/loaf { Loaf, Rosette, Score }
import ./rules/night { Ending }
import ./rules/week
import ./sounds

data Records { best: Score? = none }
Records is Json

live records = storage.slot("records", Records {})

pub view Morning() {
  live baked = loaf.bake(game.night)
  var wanted = week.suggestion(game.night)
  live chosen = progress.open_or_latest(@wanted)

  live ends_the_week = game.night.day == :friday and week.is_filled(game.night)

  task greet {
    sounds.greet_the_morning()
    if @ends_the_week { sounds.cheer() }
  }

  task remember {
    latest = @baked.score()
    @records.change(it => it.best = loaf.better(it.best, latest))
    progress.record(game.night)
  }

  <div class="daybreak">
    <div class="outside">
      if @ends_the_week { <outcome.SendOff/> }
    </div>
    <section class="morning light" aria-label="Morning">
      <div class="findings">
        <canvas
          class="loaf"
          width="880"
          height="520"
          role="img"
          aria-label="The loaf, cut open on a board"
          on.mount={paint(element, @baked)}
        ></canvas>
        <div class="verdict">
          <p class="eyebrow" id="ending">
            {ending_words(
              game.night.ending else Ending.caught_out,
              game.night.day,
              game.night.ticks,
            )}
          </p>
          <h2 tabindex="-1" autofocus>{@baked.name()}</h2>
          <outcome.Verdict day={game.night.day} baked={@baked}/>
          if week.scraping_after(game.night) is some(scraping) {
            <outcome.NewJar day={week.suggestion(game.night)} scraping={scraping}/>
          }
          <Figures baked={@baked}/>
          <Rosettes baked={@baked}/>
          if @records.value.best is some(best) {
            <p id="best">
              "Your best: {best.name.lower_ascii()}, {best.grams} g, "
              {best.rosettes.with_noun("rosette", "rosettes")}
            </p>
          }
        </div>
      </div>
      <footer>
        <nights.Chooser chosen={@chosen} on.choose={@wanted = value}/>
        <nights.Brief day={@chosen}/>
        <button class="primary" on.click={game.choose(@chosen)}>"Another night"</button>
      </footer>
    </section>
  </div>
}

fn paint(canvas: HTMLCanvasElement, baked: Loaf) {
  pen = canvas.get_context("2d") else return
  bread.draw(Brush { pen }, baked, F64(canvas.width) / bread.picture.x)
}

fn ending_words(ending: Ending, day: Day, ticks: Int) -> Text {
  time = clock.time_of_night(day, ticks)
  match ending {
    :in_basket => "In the basket by {time}"
    :caught_out => "Found loose in the kitchen"
    :dried_out => "Dried out at {time}"
  }
}

test ending_words {
  :in_basket, :monday, 7200  => "In the basket by 12:00 am"
  :caught_out, :monday, 7200 => "Found loose in the kitchen"
  :dried_out, :monday, 300   => "Dried out at 10:05 pm"
  :in_basket, :friday, 7200  => "In the basket by 4:00 am"
}

view Figures(baked: Loaf) {
  live dough = game.night.dough

  <dl class="figures">
    <div><dt>"Weight"</dt><dd>"{baked.grams()} g"</dd></div>
    <div><dt>"Rise"</dt><dd>"{baked.rise_percent}%"</dd></div>
    <div><dt>"Trail"</dt><dd>"{(game.night.trail.length / 1000.0).to_fixed(1)} m"</dd></div>
  </dl>
  <p id="ledger">
    "{@dough.started} blobs from the jar + {@dough.fed} from flour − {@dough.dried} dried out − "
    "{@dough.blobs.size - baked.blobs} left in lumps = {baked.blobs} in the loaf"
  </p>
}

view Rosettes(baked: Loaf) {
  <ul class="rosettes">
    for rosette in Rosette.all {
      <li class.won={baked.wins(rosette)}>
        <Icon name={icons.award}/>
        <span class="sr-only">
          if baked.wins(rosette) { "Won: " } else { "Missed: " }
        </span>
        {rosette.goal}
      </li>
    }
  </ul>
}
