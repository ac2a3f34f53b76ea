// The heaps of flour, which shrink as they're eaten.
import ../rules/flour { Heap }
import ../rules/vector { xy }
import ./brush { Brush, scatter }

pub fn draw(brush: Brush, heap: Heap, seconds: F64) {
  if heap.pinches == 0 { return }
  salt = heap.at.x.to_int_clamped()
  brush.at(heap.at, () => {
    brush.at(
      xy(0.0, 0.0),
      () => draw_mound(brush, heap, salt),
      scale: F64(heap.pinches).sqrt() * 0.42,
    )

    // Motes drift up from a heap, which helps it to catch the eye in the dark.
    for mote in 0..4 {
      age = (seconds * 0.22 + scatter(mote, salt)).floor_mod(1.0)
      x = (scatter(mote, salt + 1) - 0.5) * 50.0 + (seconds + F64(mote)).sin() * 4.0
      brush.faded(4.0 * age * (1.0 - age), () => brush.disc(x, -14.0 - age * 42.0, 1.3, "#fff"))
    }
  })
}

fn draw_mound(brush: Brush, heap: Heap, salt: Int) {
  brush.shape("M-46 1 C-26 -2 -16 -25 -2 -27 C12 -27 22 -3 46 1 Z", heap.grain.color)
  brush.shape("M-2 -27 C12 -27 22 -3 46 1 L10 1 C14 -8 8 -20 -2 -27 Z", "rgb(60 40 30 / 0.14)")
  for speck in 0..14 {
    across = scatter(speck, salt + 2) * 2.0 - 1.0
    height = scatter(speck, salt + 3) * 20.0 * (1.0 - across.abs())
    brush.oval(across * 26.0, -2.0 - height, 1.6, 1.0, "rgb(255 246 224 / 0.6)")
  }
}
