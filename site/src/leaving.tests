// Leaving a lump in the page, and pressing again for more.
import test_tabs { BoundingBox, BrowserTab, becomes_true, css, wait }
import ./rules/jar { all_white }
import ./support/page {
  hold, is_on_screen, open_kitchen, open_week, picture, reach_the_counter, saved_week, start_night,
  tap_with_other_thumb, text_of,
}

with test_tabs

const button = css(".lump")

// How many separate stretches of dough are drawn just above the counter, where all else is blue or
// white.
fn pieces_drawn(tab: BrowserTab) -> Int {
  var pieces = 0, was_dough = false
  for x in 300..700 by 16 {
    color = tab.color_at(picture, F64(x), 400.0)
    is_dough = color.r > 150 and color.r > color.b + 20
    if is_dough and not was_dough { pieces += 1 }
    was_dough = is_dough
  }

  pieces
}

test "a quarter of the dough is left as a lump, and touching it takes it back" {
  set_time_limit(120s)
  tab = start_night()
  reach_the_counter(tab)
  hold(tab, ["left"], 500ms)
  if each(true, false) { tab.press("space") } else { tab.click("Leave a lump") }
  hold(tab, ["left"], 1200ms)
  expect text_of(tab, "#dough") == "36 blobs" and text_of(tab, "#left-behind") == "+12"
  expect pieces_drawn(tab) == 2
  hold(tab, ["right"], 1200ms)
  expect text_of(tab, "#dough") == "48 blobs" and text_of(tab, "#left-behind") == ""
  expect pieces_drawn(tab) == 1
}

test "one thumb can leave a lump while the other steers" {
  set_time_limit(120s)
  tab = start_night(by_touch: true)
  reach_the_counter(tab)
  tab.finger_down(picture, 100.0, 400.0)
  wait(500ms)
  tap_with_other_thumb(tab, "Leave a lump")
  wait(1200ms)
  expect text_of(tab, "#left-behind") == "+12"
}

// Friday's dough at rest on the counter, having eaten 15 pinches on the shelf and under it.
fn on_the_counter(blobs: u8) -> BrowserTab {
  tab = open_week(saved_week([all_white(blobs - 15); 4]), width: 480, height: 360)
  tab.click("Push the lid")
  hold(tab, ["right"], 4700ms)
  tab.key_down("left")
  expect becomes_true(5s, () => text_of(tab, "#dough") == "{blobs} blobs")
  tab.key_up("left")
  wait(1s)
  expect text_of(tab, "#dough, #left-behind") == "{blobs} blobs"
  tab
}

// What the button reads, which is also what a screen reader calls it.
fn words(tab: BrowserTab) -> Text {
  expect tab.name_of(button) == text_of(tab, ".lump .words")
  tab.name_of(button)
}

type Way = space | focused_space | enter | click | tap | other_thumb

fn press(tab: BrowserTab, way: Way) {
  match way {
    :space => tab.press("space")
    :focused_space => tab.press_in(button, "space")
    :enter => tab.press_in(button, "enter")
    :click => tab.click(button)
    :tap => tab.tap(button)
    :other_thumb => tap_with_other_thumb(tab, button)
  }
}

test "each press counts once, by a key, a click or a tap, and the button says how many are planted" {
  set_time_limit(180s)
  way = each(Way.all)
  tab = on_the_counter(60)
  expect words(tab) == "Leave a lump"
  if way == :other_thumb { tab.finger_down(picture, 240.0, 230.0) }
  for count in [15, 19, 23] {
    press(tab, way)
    wait(100ms)
    expect words(tab) == "Leave more ({count})" and text_of(tab, "#dough") == "60 blobs"
  }
}

test "a key that's held down plants one lump, even if the button has the focus" {
  set_time_limit(120s)
  (key, is_focused) = each(("space", false), ("space", true), ("enter", true))
  tab = on_the_counter(60)
  if is_focused { tab.focus(button) }
  tab.key_down(key)
  for _ in 0..20 {
    wait(100ms)
    tab.key_repeat(key)
  }

  tab.key_up(key)
  wait(100ms)
  expect words(tab) == "Leave more (15)"
}

test "the button offers a new lump once the eight seconds have run out, or the lump has torn off" {
  set_time_limit(120s)
  tab = on_the_counter(60)
  tab.press("space")
  wait(6s)
  tab.press("space")
  wait(7s)
  expect words(tab) == "Leave more (19)"
  wait(2s)
  expect words(tab) == "Leave a lump" and text_of(tab, "#dough") == "60 blobs"

  tab.press("space")
  expect words(tab) == "Leave more (15)"
  tab.key_down("right")
  expect becomes_true(2s, () => text_of(tab, "#left-behind") == "+15")
  tab.key_up("right")
  expect words(tab) == "Leave a lump" and text_of(tab, "#dough") == "45 blobs"
  tab.press("space")
  expect words(tab) == "Leave more (11)"
}

test "the pause stops the lump's eight seconds" {
  set_time_limit(120s)
  tab = open_week(saved_week([]))
  tab.click("Push the lid")
  tab.press("space")
  wait(3s)
  tab.click("Pause")
  wait(20s)
  tab.click("Keep oozing")
  wait(4s)
  expect words(tab) == "Leave more (9)"
  wait(2s)
  expect words(tab) == "Leave a lump" and text_of(tab, "#dough, #left-behind") == "36 blobs"
}

test "the button is disabled just short of half, and the keys still pull away from that lump" {
  set_time_limit(120s)
  tab = on_the_counter(44)
  for _ in 0..4 { tab.click(button) }
  expect words(tab) == "Leave more (21)" and tab.is_disabled(button)
  tab.press("space")
  hold(tab, ["left"], 700ms)
  expect text_of(tab, "#dough, #left-behind") == "23 blobs|+21"
  expect words(tab) == "Leave a lump" and tab.is_enabled(button)
}

// Taps a point of the screen, which has to be on the button.
fn tap_at(tab: BrowserTab, x: F64, y: F64) {
  box = tab.bounding_box(button)
  expect box.x < x < box.x + box.width and box.y < y < box.y + box.height
  tab.finger_down(button, x - box.x, y - box.y)
  tab.finger_up()
}

test "on a phone, two taps on any one spot of the button plant 11 and then 15" {
  set_time_limit(180s)
  tab = on_the_counter(44)
  tab.resize(320, 568)
  box = tab.bounding_box(button)
  (across, down) = each((0.02, 0.5), (0.98, 0.5), (0.5, 0.05), (0.5, 0.95))
  for count in [11, 15] {
    tap_at(tab, box.x + box.width * across, box.y + box.height * down)

    // That's long enough for the hint to change too.
    wait(500ms)
    expect words(tab) == "Leave more ({count})" and tab.has_text(css(".hint"), "Now pull away")
    expect is_on_screen(tab, button, 320, 568)
    expect not tab.bounding_box(button).overlaps(tab.bounding_box(css(".hint")))
  }
}

// Where the button is at each width, having checked that it fits there.
fn places(tab: BrowserTab) -> List<BoundingBox> {
  [260, 320, 390, 480, 481, 704, 705, 800, 1280].map(width => {
    tab.resize(width, 568)
    expect is_on_screen(tab, button, width, 568) and not tab.overflows_horizontally(button)
    expect not tab.bounding_box(button).overlaps(tab.bounding_box(css(".hint")))
    tab.bounding_box(button)
  })
}

test "at any width, the button stays just where it is when its words and the hint change" {
  set_time_limit(120s)
  tab = open_kitchen(has_touch: each(true, false))
  tab.click("Push the lid")
  before = places(tab)
  for count in [9, 13] {
    tab.press("space")
    wait(500ms)
    expect words(tab) == "Leave more ({count})" and places(tab) == before
  }
}
