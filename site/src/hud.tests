// The order, the first hint and the buttons that lie over the kitchen.
import test_tabs { BrowserTab, css, role, wait }
import ./rules/jar { Jar, all_white }
import ./support/page { hold, picture, start_night, start_on, tap_with_other_thumb, text_of }

with test_tabs

fn order_of(tab: BrowserTab) -> List<Text> {
  expect tab.texts(css(".order .met"))
    == tab.texts(css(".order li")).filter(it => it.starts_with("Met"))
  tab.texts(css(".order li"))
}

test "Tuesday's order marks the weight once it's reached, and unmarks the rye once it's thinned out" {
  set_time_limit(120s)
  tab = start_on("Tue", Jar { white: 34, wholemeal: 0, rye: 13, seeds: 0 })
  expect text_of(tab, "#day") == "Tuesday" and text_of(tab, "#time") == "10:00 pm"
  expect order_of(tab) == [
    "Not yet: At least 400 g (376 g)",
    "Met: A quarter rye (13 of 47)",
    "Not yet: In the basket",
  ]
  hold(tab, ["right"], 3s)
  expect order_of(tab)[..2] == ["Met: At least 400 g (408 g)", "Met: A quarter rye (13 of 51)"]
  hold(tab, ["right"], 2500ms)
  expect order_of(tab)[..2] == ["Met: At least 400 g (456 g)", "Not yet: A quarter rye (13 of 57)"]
}

test "Thursday's order marks the rise once a fall has knocked the gas out" {
  set_time_limit(120s)
  tab = start_on("Thu", Jar { white: 30, wholemeal: 0, rye: 0, seeds: 2 })
  expect order_of(tab)[..2] == ["Met: Seeded, 1 in 16 (2 of 32)", "Not yet: Risen under 20% (35%)"]
  hold(tab, ["right"], 5500ms)
  expect order_of(tab)[..2] == ["Not yet: Seeded, 1 in 16 (2 of 42)", "Met: Risen under 20% (0%)"]
}

test "the other nights show their own orders, and the first hint says what's different" {
  set_time_limit(120s)
  (name, parts, news) = each(
    ("Mon", "", "Press and hold"),
    (
      "Wed",
      "Met: 160 to 200 g (192 g)|Not yet: Risen 75% or more (35%)|",
      "The kettle is cold. Press",
    ),
    ("Fri", "Not yet: At least 720 g (192 g)|", "It starts at 2 am"),
  )

  tab = start_on(name, all_white(24))
  expect order_of(tab).join("|") == "{parts}Not yet: In the basket"
  expect text_of(tab, ".hint").starts_with(news)
}

test "every button over the kitchen takes a tap just once, whether or not a finger is steering" {
  set_time_limit(120s)
  tab = start_night(by_touch: true)
  if each(false, true) { tab.finger_down(picture, 190.0, 240.0) }
  expect tab.count(css(".hud button")) == 3

  tap_with_other_thumb(tab, "Mute")
  wait(500ms)
  expect tab.attribute("Mute", "aria-pressed") == "true"
  tap_with_other_thumb(tab, "Leave a lump")
  wait(500ms)
  expect tab.has_text(role(:status), "Now pull away")
  tap_with_other_thumb(tab, "Pause")
  wait(500ms)
  expect tab.is_visible(role(:dialog, "Paused"))
}

test "a finger that slides off a button doesn't press it" {
  tab = start_night(by_touch: true)
  if each(false, true) { tab.finger_down(picture, 190.0, 240.0) }
  tap_with_other_thumb(tab, "Mute")
  tab.finger_down("Mute", 24.0, 24.0, finger: 2)
  tab.finger_move(picture, 500.0, 250.0, finger: 2)
  tab.finger_up(finger: 2)
  wait(500ms)
  expect tab.attribute("Mute", "aria-pressed") == "true"
}
