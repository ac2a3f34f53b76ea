import test_tabs { css, open_tab, wait }

with test_tabs

const picture = css("canvas.kitchen")

test "the starter is drawn in its jar, and leaves it when it's drawn away" {
  tab = open_tab("/")
  tab.resize(1160, 580)
  wait(2s)
  expect tab.color_at(picture, 170.0, 312.0).r > 180
  tab.key_down("right")
  wait(1500ms)
  wait(1500ms)
  expect tab.color_at(picture, 170.0, 312.0).r < 100
}

test "the gauges show the flour that's eaten, and the gas that a fall knocks out" {
  tab = open_tab("/")
  tab.set_frame_rate(10)
  expect tab.texts(css("#dough")) == ["36 blobs"] and tab.texts(css("#rise")) == ["35%"]
  tab.key_down("right")
  wait(3s)
  expect tab.texts(css("#dough")) == ["39 blobs"]
  wait(2s)
  expect tab.texts(css("#rise")) == ["0%"]
}
