// The figures along the top of the screen.
import ./game

pub view Gauges() {
  live lead = game.night.dough.lead()

  <dl class="gauges">
    <div>
      <dt>"Dough"</dt>
      <dd id="dough">{@lead.size.with_noun("blob", "blobs")}</dd>
    </div>
    <div>
      <dt>"Rise"</dt>
      <dd id="rise">"{@lead.rise_percent()}%"</dd>
    </div>
  </dl>
}
