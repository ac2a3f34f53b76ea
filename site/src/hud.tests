// The order, and what else is said about the night while it's played.
import test_tabs { BrowserTab, css }
import ./art/camera { most_header_height }
import ./rules/jar { Jar, all_white }
import ./support/page { expect_the_hint_to_fit, hold, is_on_screen, mixed, start_on, text_of }

with test_tabs

fn order_of(tab: BrowserTab) -> List<Text> {
  expect tab.texts(css(".order .met"))
    == tab.texts(css(".order li")).filter(it => it.starts_with("Met"))
  tab.texts(css(".order li"))
}

test "Tuesday's order marks the weight once it's reached, and unmarks the rye once it's thinned out" {
  set_time_limit(120s)
  tab = start_on("Tue", Jar { white: 34, wholemeal: 0, rye: 13, seeds: 0 })
  expect text_of(tab, "#day") == "Tuesday" and text_of(tab, "#time") == "10:00 pm"
  expect order_of(tab) == [
    "Not yet: At least 400 g (376 g)",
    "Met: A quarter rye (13 of 47)",
    "Not yet: In the basket",
  ]
  hold(tab, ["right"], 3s)
  expect order_of(tab)[..2] == ["Met: At least 400 g (408 g)", "Met: A quarter rye (13 of 51)"]
  hold(tab, ["right"], 2500ms)
  expect order_of(tab)[..2] == ["Met: At least 400 g (456 g)", "Not yet: A quarter rye (13 of 57)"]
}

test "Thursday's order marks the rise once a fall has knocked the gas out" {
  set_time_limit(120s)
  tab = start_on("Thu", Jar { white: 30, wholemeal: 0, rye: 0, seeds: 2 })
  expect order_of(tab)[..2] == ["Met: Seeded, 1 in 16 (2 of 32)", "Not yet: Risen under 20% (35%)"]
  hold(tab, ["right"], 5500ms)
  expect order_of(tab)[..2] == ["Not yet: Seeded, 1 in 16 (2 of 42)", "Met: Risen under 20% (0%)"]
}

test "the other nights show their own orders, and the first hint says what's different" {
  set_time_limit(120s)
  (name, parts, news) = each(
    ("Mon", "", "Press and hold"),
    (
      "Wed",
      "Met: 160 to 200 g (192 g)|Not yet: Risen 75% or more (35%)|",
      "The kettle is cold. Press",
    ),
    ("Fri", "Not yet: At least 720 g (192 g)|", "It starts at 2 am"),
  )

  tab = start_on(name, all_white(24))
  expect order_of(tab).join("|") == "{parts}Not yet: In the basket"
  expect text_of(tab, ".hint").starts_with(news)
}

test "the order stays in view at any width, within the room that the camera leaves for it" {
  set_time_limit(180s)
  tab = start_on(each("Tue", "Wed", "Thu"), mixed)

  // A lump adds the fourth gauge.
  hold(tab, ["right"], 5s)
  tab.press("space")
  hold(tab, ["right"], 1500ms)
  expect text_of(tab, "#left-behind") != ""
  for width in [320, 360, 390, 480, 544, 545, 704, 705, 740, 844, 1024, 1025, 1280] {
    tab.resize(width, 620)
    expect is_on_screen(tab, css(".order li, .hud button"), width, 620)
    boxes = tab.bounding_boxes(css(".gauges > div, .order li, .hud button"))
    for i, box in boxes { expect not boxes[..i].any(other => other.overlaps(box)) }
    if width < 360 { continue }
    for box in tab.bounding_boxes(css(".gauges, .order")) {
      expect box.y + box.height <= most_header_height(F64(width))
    }
  }
}

test "the first hint fits in its bar, with the longest news in front of it" {
  tab = start_on("Thu", mixed)
  expect_the_hint_to_fit(tab)
}
