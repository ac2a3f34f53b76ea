// Ways through the kitchen in the real page, played by keys and by what the hints say.
import test_tabs { BrowserTab, TestColor, becomes_true, css, wait }
import ./rules/jar
import ./support/page {
  expect_the_hint_to_fit, hold, is_on_screen, mixed, offer, open_kitchen, picture, saved_week,
  sleep_until_morning, start_on, text_of,
}
import ./support/tag { read_tag }

with test_tabs

// Holds some keys until the hint has these words in it.
fn hold_until(tab: BrowserTab, keys: [Str], words: Str) {
  for key in keys { tab.key_down(key) }
  expect becomes_true(15s, () => tab.has_text(css("main"), words))
  for key in keys { tab.key_up(key) }
}

// Opens the page in a small window, and plays as far as the first spoon.
fn cross_the_sink() -> BrowserTab {
  tab = open_kitchen(width: 480, height: 360)
  reach_the_first_spoon(tab)
  tab
}

fn reach_the_first_spoon(tab: BrowserTab) {
  hold_until(tab, ["right"], "cling under the shelf")
  hold_until(tab, ["right", "up"], "tied to a spoon")
}

fn pass_a_gate(tab: BrowserTab) {
  hold_until(tab, ["right"], "Leave a lump here")
  tab.press("space")
  hold_until(tab, ["right"], "Go through")
}

fn cross_the_stove(tab: BrowserTab) {
  hold_until(tab, ["right"], "Wait in the warmth")
  hold(tab, ["right"], 400ms)
  hold_until(tab, [], "cross under the hood")
  hold(tab, ["up"], 1500ms)
  hold_until(tab, ["right", "up"], "light enough for the fridge")
}

test "a player who does as the hints say gets to the basket" {
  set_time_limit(180s)
  tab = cross_the_sink()
  pass_a_gate(tab)
  cross_the_stove(tab)

  // A slip back into the flame gives the morning some dried blobs to count.
  hold(tab, ["left"], 600ms)
  expect becomes_true(3s, () => tab.texts(css("#dough")) != ["44 blobs"])
  hold(tab, ["right"], 2500ms)
  hold_until(tab, ["right", "up"], "A fall knocks the gas out")
  pass_a_gate(tab)
  hold_until(tab, ["right"], "Stay in the basket")
  hold_until(tab, [], "Another night")
  expect tab.has_text(css("#ending"), "In the basket by 10:")
  expect tab.is_visible(css(".rosettes .won", text: "Won: Reach the basket"))

  // Both lumps are still on their spoons, and the flame took four blobs.
  expect tab.texts(css("#ledger"))
    == ["36 blobs from the jar + 41 from flour − 4 dried out − 40 left in lumps = 33 in the loaf"]
}

fn fetch_the_first_lump(tab: BrowserTab) {
  hold_until(tab, ["right"], "Warm up first")
  hold_until(tab, ["right"], "Wait in the warmth")
  hold(tab, ["right"], 400ms)
  hold_until(tab, [], "cross under the hood")
  hold_until(tab, ["left"], "Stretch up to the ring")
  hold(tab, ["left"], 400ms)
  hold_until(tab, ["up"], "The gate is latched")
  hold_until(tab, ["left"], "Wait in the warmth")
}

test "the lump button is disabled once the flame has left fewer than four blobs" {
  set_time_limit(300s)
  tab = cross_the_sink()
  pass_a_gate(tab)

  // The lump has to be fetched, or the night would go on with it.
  fetch_the_first_lump(tab)
  hold_until(tab, ["right"], "The flame dries")
  hold(tab, ["right"], 400ms)

  // The last blobs go within a few ticks of each other.
  tab.set_frame_rate(60)
  var was_disabled = false
  for _ in 0..1200 {
    blobs = tab.texts(css("#dough")).first()?.cut(' ').0.to_int() else break
    expect tab.is_disabled("Leave a lump") == (blobs < 4)
    if blobs < 4 { was_disabled = true }
    wait(if blobs > 12 { 100ms } else { 17ms })
  }

  expect was_disabled and tab.has_text(css("#ending"), "Dried out at")
  expect tab.texts(css(".verdict h2")) == ["A scattering of crackers"]
}

test "a player who stops at the hint can wait in the bowl, plant a lump, and call it off by waiting" {
  set_time_limit(240s)
  tab = cross_the_sink()
  hold_until(tab, ["right"], "Leave a lump here")
  hold(tab, ["right"], 200ms)
  wait(20s)
  expect tab.has_text(css(".hint"), "Leave a lump here")
  tab.press("space")
  tab.press("space")
  wait(7s)
  expect text_of(tab, "#dough, #left-behind, .lump .words") == "54 blobs|Leave more (20)"
  wait(2s)
  expect text_of(tab, "#dough, #left-behind, .lump .words") == "54 blobs|Leave a lump"
  expect tag_after_a_rest(tab, green) == "54/12"
}

const cream = TestColor { r: 251, g: 239, b: 208, a: 255 }
const green = TestColor { r: 191, g: 230, b: 172, a: 255 }

test "a spoon's tag is drawn with its load and what it needs, and turns green once that's enough" {
  set_time_limit(180s)
  tab = cross_the_sink()
  expect tag_after_a_rest(tab, cream) == "0/12" and read_tag(tab, green) is none

  pass_a_gate(tab)
  expect tag_after_a_rest(tab, green) == "16/12" and read_tag(tab, cream) is none
  expect tab.texts(css("#left-behind")) == ["+16"]
}

fn tag_after_a_rest(tab: BrowserTab, color: TestColor) -> Text? {
  tab.resize(800, 580, pixel_ratio: 2.0)
  wait(2s)
  read_tag(tab, color)
}

fn reach_the_second_spoon() -> BrowserTab {
  tab = cross_the_sink()
  go_on_to_the_second_spoon(tab)
  tab
}

fn go_on_to_the_second_spoon(tab: BrowserTab) {
  pass_a_gate(tab)
  cross_the_stove(tab)
  hold(tab, ["right"], 1500ms)
  hold_until(tab, ["right", "up"], "A fall knocks the gas out")
  hold_until(tab, ["right"], "Leave a lump here")
}

// The tiles behind the counter are blue, and neither flour nor the counter is.
fn is_tile(tab: BrowserTab, x: Int, y: Int) -> Bool {
  color = tab.color_at(picture, F64(x), F64(y))
  color.b > color.r + 10
}

test "from the second spoon, neither the hint nor the lump button covers the flour on the counter" {
  set_time_limit(180s)
  tab = reach_the_second_spoon()
  tab.resize(1100, 620)
  wait(2s)
  counter = List.filled_by(170, i => 450 + i).first_where(y => not is_tile(tab, 340, y))
    else panic("the counter should be in view")

  // There are two heaps under the shelf, and one past the toaster.
  expect [425, 565, 960].all(x => not is_tile(tab, x, counter - 8))
  expect [340, 495, 890].all(x => is_tile(tab, x, counter - 8))
  for box in tab.bounding_boxes(css(".hint, .lump")) { expect box.y >= F64(counter) }
}

test "below a lump that's drying out, the hint says all that's wrong, and fits in its bar" {
  set_time_limit(300s)
  tab = reach_the_second_spoon()
  tab.press("space")
  hold_until(tab, ["right"], "Go through")
  hold(tab, ["right"], 2s)
  expect becomes_true(90s, () => tab.has_text(css(".hint"), "too light"))
  expect tab.texts(css(".hint")) == [
    "Your lump is too light. Warm up on the toaster and stretch to the shelf, take it back, and find more flour.",
  ]

  // That's the longest hint.
  expect_the_hint_to_fit(tab)
}

fn go_on_to_the_basket(tab: BrowserTab) {
  go_on_to_the_second_spoon(tab)
  pass_a_gate(tab)
  hold_until(tab, ["right"], "Stay in the basket")
  expect text_of(tab, ".order li") == "Met: In the basket"
  hold_until(tab, [], "Another night")
}

// This way leaves all the rye from the top of the fridge in the second lump.
test "Monday's two lumps become Tuesday's jar, which is there after a reload" {
  set_time_limit(240s)
  tab = cross_the_sink()
  go_on_to_the_basket(tab)
  expect text_of(tab, "#ledger").ends_with("40 left in lumps = 37 in the loaf")
  expect text_of(tab, ".outcome strong") == "Monday's order is filled.|Tuesday's jar:"
  expect text_of(tab, ".new-jar li") == "22 white|7 wholemeal|11 rye"
  expect text_of(tab, ".new-jar p") == "40 scraped up, 0 fed and 0 left to dry"
  expect offer(tab) == ["Mon Tue", "Mon", "Tue"] and text_of(tab, ".send-off h3") == ""

  tab.reload()
  expect offer(tab) == ["Mon Tue", "Mon", "Tue"]
  expect tab.stored(:local, "week") == saved_week([jar.Jar { ..mixed, white: 22, rye: 11 }])
  tab.click("Push the lid")
  expect text_of(tab, "#day, #time, #dough") == "Tuesday|10:00 pm|40 blobs"
  expect text_of(tab, ".order li").contains("A quarter rye (11 of 40)")
  reach_the_first_spoon(tab)
  expect tag_after_a_rest(tab, cream) == "0/18"
}

test "with a loaf that misses the order, the night goes on while a key, pointer or finger is held" {
  set_time_limit(300s)
  tab = start_on("Thu", jar.all_white(48), width: 480, height: 360)
  reach_the_first_spoon(tab)
  go_on_to_the_second_spoon(tab)
  pass_a_gate(tab)
  tab.key_down("right")
  expect becomes_true(15s, () => text_of(tab, ".order li").ends_with("Met: In the basket"))
  wait(500ms)
  tab.key_up("right")
  tab.key_down("down")
  wait(4s)
  expect tab.has_text(css(".hint"), "so staying will miss the order")
  expect_the_hint_to_fit(tab)
  tab.resize(480, 360)
  wait(500ms)
  tab.key_up("down")
  tab.point_at(picture, 240.0, 260.0)
  tab.pointer_down()
  wait(4s)
  tab.pointer_up()
  tab.finger_down(picture, 240.0, 260.0)
  wait(4s)
  expect text_of(tab, ".order li").ends_with("Met: In the basket")
  expect tab.has_text(css(".hint"), "let go to settle")

  tab.finger_up()
  wait(2300ms)
  expect tab.has_text(css(".hint"), "will miss the order")
  wait(400ms)
  expect tab.has_text(css("#ending"), "In the basket by")
  expect text_of(tab, ".outcome strong") == "Thursday's order is missed:"
}

test "the kettle steams on Thursday, and not on Wednesday" {
  set_time_limit(240s)
  name = each("Wed", "Thu")
  tab = start_on(name, jar.all_white(48), width: 480, height: 360)
  reach_the_first_spoon(tab)
  pass_a_gate(tab)
  hold_until(tab, ["right"], "latches the gate")
  hold(tab, ["right"], 1300ms)
  tab.resize(800, 580)
  wait(1s)
  expect tab.has_text(
    css(".hint"),
    if name == "Wed" { "The kettle is cold" } else { "by the kettle" },
  )
  var steam = 0
  for x in 530..590 by 5 {
    for y in 295..325 by 5 {
      if tab.color_at(picture, F64(x), F64(y)).r > 150 { steam += 1 }
    }
  }

  expect if name == "Wed" { steam == 0 } else { steam > 3 }
}

// By the sack, and down into the sink and back.
fn eat_the_first_detours(tab: BrowserTab) {
  hold(tab, ["right"], 5s)
  hold(tab, ["left"], 2500ms)
  hold_until(tab, ["right"], "That side is soapy")
  hold(tab, ["right"], 1s)
  hold_until(tab, ["left", "up"], "cling under the shelf")
  hold(tab, ["left"], 1500ms)
}

fn fill_fridays_order(tab: BrowserTab) {
  eat_the_first_detours(tab)
  reach_the_first_spoon(tab)
  pass_a_gate(tab)
  fetch_the_first_lump(tab)
  hold_until(tab, ["right"], "cross under the hood")
  hold(tab, ["up"], 1500ms)
  hold_until(tab, ["right", "up"], "light enough for the fridge")

  // So much dough would go on up the side of the hood, unless it's drawn down to the pot.
  hold(tab, ["down"], 3s)
  hold(tab, ["right"], 1500ms)
  hold_until(tab, ["right", "up"], "A fall knocks the gas out")
  pass_a_gate(tab)

  // The last flour that's needed is under the second spoon.
  hold(tab, ["right"], 2s)
  hold_until(tab, ["left"], "Met:")
  hold_until(tab, ["right"], "Stay in the basket")
  hold_until(tab, [], "Another night")
}

test "filling Friday's order celebrates the week, makes no jar, and leads back to Monday" {
  set_time_limit(400s)
  tab = start_on("Fri", jar.all_white(48), width: 480, height: 360)
  expect text_of(tab, "#time") == "2:00 am"
  fill_fridays_order(tab)
  expect text_of(tab, ".outcome") == "Friday's order is filled."
  expect text_of(tab, ".send-off h3") == "You baked the whole week!"
  expect offer(tab) == ["Mon Tue Wed Thu Fri", "Mon Tue Wed Thu Fri", "Mon"]
  expect tab.stored(:local, "week") == saved_week([jar.all_white(48); 4], is_finished: true)

  // In the smallest window the send-off covers nothing, and the wheel still reaches the way on.
  tab.resize(320, 250)
  expect is_on_screen(tab, css(".send-off"), 320, 250)
  expect not tab.bounding_box(css(".send-off")).overlaps(tab.bounding_box(css(".morning")))
  tab.scroll_by(css(".send-off"), 0.0, 1000.0)
  expect is_on_screen(tab, "Another night", 320, 250)
  tab.click("Another night")
  expect text_of(tab, "#day, #time, #dough") == "Monday|10:00 pm|36 blobs"

  // A Friday that's missed gets no send-off, and takes nothing away.
  tab.reload()
  tab.click("Push the lid")
  sleep_until_morning(tab)
  expect text_of(tab, ".outcome strong") == "Friday's order is missed:"
  expect text_of(tab, ".send-off h3") == ""
  expect offer(tab) == ["Mon Tue Wed Thu Fri", "Mon Tue Wed Thu Fri", "Fri"]
}
