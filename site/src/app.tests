import test_tabs { BrowserTab, css, open_tab, wait }

with test_tabs

const picture = css("canvas.kitchen")

// Nothing else near the jar is as pale as dough.
fn shows_dough(tab: BrowserTab, x: F64, y: F64) -> Bool {
  color = tab.color_at(picture, x, y)
  color.r > 180 and color.g > 160
}

test "the starter is drawn in its jar, and leaves it when it's drawn away" {
  tab = open_tab("/")
  tab.resize(1160, 580)
  wait(2s)
  expect shows_dough(tab, 170.0, 312.0)
  tab.key_down("right")
  wait(1500ms)
  wait(1500ms)
  expect not shows_dough(tab, 170.0, 312.0)
}

test "the gauges show the flour that's eaten, and the gas that a fall knocks out" {
  tab = open_tab("/")
  tab.set_frame_rate(10)
  expect tab.texts(css("#dough")) == ["36 blobs"] and tab.texts(css("#rise")) == ["35%"]
  tab.key_down("right")
  wait(3s)
  expect tab.texts(css("#dough")) == ["39 blobs"]
  wait(2s)
  expect tab.texts(css("#rise")) == ["0%"]
}
