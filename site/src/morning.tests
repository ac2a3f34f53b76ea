// What the morning says and draws, and the best loaf.
import test_tabs { BrowserTab, css, wait }
import ./rules/jar { Jar }
import ./support/page {
  hold, mixed, night_with_a_lump, open_kitchen, open_week, picture, reach_the_counter, saved_week,
  sleep_until_morning, start_night, text_of,
}

with test_tabs

test "the morning accounts for every blob, and bakes only the player's piece" {
  set_time_limit(120s)
  tab = night_with_a_lump()
  sleep_until_morning(tab)
  expect tab.texts(css(".verdict h2")) == ["A dense white cob"]
  expect text_of(tab, "#ending") == "Found loose in the kitchen"
  expect text_of(tab, "#ledger")
    == "36 blobs from the jar + 12 from flour − 0 dried out − 12 left in lumps = 36 in the loaf"

  // It went about 470 along, 100 up, 300 down and 200 back, and cut the corners.
  expect tab.texts(css(".figures dd")) == ["288 g", "0%", "0.9 m"]
  expect tab.count(css(".rosettes li")) == 3 and tab.count(css(".rosettes .won")) == 0
}

test "the morning names each part of the order that was missed, and shows no jar" {
  tab = open_week(saved_week([Jar { ..mixed, rye: 11 }]))
  tab.click("Push the lid")
  sleep_until_morning(tab)
  expect text_of(tab, ".outcome strong") == "Tuesday's order is missed:"
  expect text_of(tab, ".outcome li") == "At least 400 g (yours: 352 g)|In the basket"
}

test "the best loaf outlasts a worse night and a reload" {
  set_time_limit(120s)
  tab = start_night()
  hold(tab, ["right"], 3s)
  sleep_until_morning(tab)
  expect text_of(tab, "#best") == "Your best: a chewy white cob, 312 g, 0 rosettes"
  tab.click("Another night")
  expect text_of(tab, "#dough") == "36 blobs" and text_of(tab, "#time") == "10:00 pm"
  tab.reload()
  tab.click("Push the lid")
  sleep_until_morning(tab)
  expect tab.texts(css(".figures dd")) == ["288 g", "35%", "0.0 m"]
  expect text_of(tab, "#best") == "Your best: a chewy white cob, 312 g, 0 rosettes"
}

test "a saved record that can't be read is replaced" {
  tab = open_kitchen()
  tab.store(:local, "records", `{"best":7}`)
  tab.reload()
  tab.click("Push the lid")
  sleep_until_morning(tab)
  expect text_of(tab, "#best") == "Your best: a chewy white cob, 288 g, 0 rosettes"
}

// How opaque the loaf's picture is, at a point that's given as shares of its width and height.
fn loaf_alpha(tab: BrowserTab, x: F64, y: F64) -> Int {
  box = tab.bounding_box(css("canvas.loaf"))
  tab.color_at(css("canvas.loaf"), box.width * x, box.height * y).a
}

test "the loaf is drawn lower once the gas has been knocked out" {
  set_time_limit(120s)
  tab = start_night()
  tab.set_reduced_motion(true)
  sleep_until_morning(tab)
  expect loaf_alpha(tab, 0.4, 0.58) == 255
  tab.click("Another night")
  hold(tab, ["right"], 5s)
  sleep_until_morning(tab)
  expect loaf_alpha(tab, 0.4, 0.58) == 0 and loaf_alpha(tab, 0.4, 0.74) == 255
}

// How many pixels have the trail's red, in a small patch that starts at a distance from the wall.
fn trail_dots(tab: BrowserTab, from: Int) -> Int {
  var dots = 0
  for x in 0..10 by 2 {
    for y in 231..241 by 2 {
      color = tab.color_at(picture, F64(from / 2 + x), F64(y))
      if color.r == 156 and color.g == 61 { dots += 1 }
    }
  }

  dots
}

test "the morning draws the trail where the dough went, and nowhere else" {
  set_time_limit(120s)
  tab = start_night()
  reach_the_counter(tab)
  sleep_until_morning(tab)

  // The view is at half size, from 228 down. This looks along the counter, 20 above it.
  wait(1s)
  expect trail_dots(tab, 480) == 0
  wait(9s)
  expect trail_dots(tab, 480) > 0 and trail_dots(tab, 1100) == 0
}
