// The spoons, with their strings, gates and rings.
import ../rules/spoon { Spoon }
import ../rules/vector { Vector, xy }
import ./brush { Brush }

const twine = "#f2694f"

// The string runs from the bowl, over two pulleys, and down to the gate.
pub fn draw_behind(brush: Brush, spoon: Spoon) {
  (near, far) = pulleys(spoon)
  brush.line([xy(near.x - 12.0, spoon.bowl().top), near - xy(12.0, 0.0)], twine, 2.5)
  brush.line([near - xy(0.0, 12.0), far - xy(0.0, 12.0)], twine, 2.5)
  draw_pulley(brush, near, spoon.lift)

  // The handle rests on a cork, and swings up as the bowl goes down.
  neck = xy(spoon.bowl().left + 6.0, spoon.bowl().top + 5.0)
  cork = xy(neck.x - 56.0, spoon.base.y - 28.0)
  brush.box(cork.x - 11.0, cork.y + 3.0, 22.0, 26.0, "#cfa56c", corner: 4.0)
  brush.line([neck, neck + (cork - neck) * 2.5], "#8d99a2", 9.0)
  brush.line([neck - xy(0.0, 1.5), neck + (cork - neck) * 2.5 - xy(0.0, 1.5)], "#e6edf1", 4.0)
}

pub fn draw_in_front(brush: Brush, spoon: Spoon, seconds: F64) {
  draw_bowl(brush, spoon)
  (gate, (_, far)) = (spoon.gate(), pulleys(spoon))
  brush.line([far + xy(12.0, 0.0), xy(spoon.gate_x, gate.top)], twine, 2.5)
  brush.line([far - xy(0.0, 12.0), far - xy(90.0, 12.0)], twine, 2.5)
  draw_pulley(brush, far, spoon.lift)
  brush.blend(gate, ["#8a5428", "#cf9555", "#a56a35"], corner: 6.0, is_across: true)
  brush.disc(spoon.gate_x, gate.top + 14.0, 4.0, "#4a2d14")

  sway = if spoon.is_latched { xy(0.0, -16.0) } else { xy((seconds * 2.0).sin() * 2.0, 0.0) }
  brush.line([spoon.ring - xy(0.0, 34.0), spoon.ring + sway - xy(0.0, 10.0)], twine, 2.5)
  brush.ring(spoon.ring + sway, 10.0, if spoon.is_latched { "#8fd18a" } else { "#ffd45e" }, 4.5)
}

// The tag says how many blobs are in the bowl, and how many it takes.
pub fn draw_tag(brush: Brush, spoon: Spoon) {
  claim Brush.write.calls.size == 1
  claim before Brush.write(_, text, x, _, _, _) {
    text == "{spoon.load} / {spoon.needs}" and identical(x, spoon.base.x)
  }

  at = xy(spoon.base.x, spoon.base.y + if spoon.base.y < 700.0 { 42.0 } else { 52.0 })
  brush.box(
    at.x - 40.0,
    at.y - 15.0,
    80.0,
    30.0,
    if spoon.is_down() { "#bfe6ac" } else { "#fbefd0" },
    corner: 15.0,
  )
  brush.write("{spoon.load} / {spoon.needs}", at.x, at.y + 1.0, 17.0, "#3b2616")
}

fn pulleys(spoon: Spoon) -> (Vector, Vector) {
  height = min(spoon.base.y - 230.0, 360.0)
  (xy(spoon.bowl().right + 8.0, height), xy(spoon.gate_x - 12.0, height))
}

fn draw_pulley(brush: Brush, at: Vector, lift: F64) {
  brush.at(at, () => {
    brush.disc(0.0, 0.0, 13.0, "#b5483a")
    brush.disc(0.0, 0.0, 9.0, "#efd9ac")
    brush.stroke("M-7 0 H7 M0 -7 V7", "#b5483a", 2.5)
  }, turn: lift * -8.0)
}

fn draw_bowl(brush: Brush, spoon: Spoon) {
  bowl = spoon.bowl()
  brush.at(xy(spoon.base.x, bowl.top), () => {
    brush.shape("M-64 -1 Q0 3 64 -1 C56 20 -56 20 -64 -1 Z", "#8d99a2")
    brush.shape("M-61 0 Q0 3 61 0 C44 13 -50 15 -61 0 Z", "#dbe4ea")
    brush.stroke("M-44 5 Q-26 9 -6 8", "#fff", 2.0)
  })
}
