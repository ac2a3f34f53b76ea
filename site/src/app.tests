import test_tabs { BrowserTab, css, role, wait }
import ./support/page {
  hold, is_in_jar, is_on_screen, night_with_a_lump, open_kitchen, picture, reach_the_counter,
  sleep_until_morning, start_night, tap_with_other_thumb, text_of,
}

with test_tabs

test "the clock waits for the lid to be pushed, and then a second is a minute" {
  tab = open_kitchen()
  wait(2s)
  expect is_in_jar(tab)
  tab.click("Push the lid")
  expect text_of(tab, "#time") == "10:00 pm" and not tab.is_visible("Push the lid")
  wait(3100ms)
  expect text_of(tab, "#time") == "10:03 pm" and is_in_jar(tab)
}

test "a key starts the night, and the gauges show the flour eaten and the gas knocked out" {
  set_time_limit(120s)
  tab = open_kitchen()
  tab.key_down(each("right", "d"))
  expect text_of(tab, "#dough") == "36 blobs" and text_of(tab, "#rise") == "35%"
  wait(3s)
  expect text_of(tab, "#dough") == "39 blobs" and not is_in_jar(tab)
  wait(2s)
  expect text_of(tab, "#rise") == "0%"
}

test "on the title, Right starts the night with Shift, but not with Ctrl, Alt or Meta" {
  tab = open_kitchen()
  for key in ["ctrl+right", "alt+right", "meta+right"] {
    tab.press(key)
    expect tab.is_visible("Push the lid") and text_of(tab, "#time") == ""
  }

  tab.press("shift+right")
  expect not tab.is_visible("Push the lid") and text_of(tab, "#time") == "10:00 pm"
}

test "on the title, a left click on the kitchen starts the night, and a right click doesn't" {
  tab = open_kitchen()

  // The title leaves the middle of so wide a kitchen uncovered.
  tab.resize(1280, 580)
  tab.right_click(picture)
  expect tab.is_visible("Push the lid") and text_of(tab, "#time") == ""
  tab.click(picture)
  expect not tab.is_visible("Push the lid") and text_of(tab, "#time") == "10:00 pm"
}

test "a pointer on the dough, or Left, holds it against Right until that alone is left down" {
  set_time_limit(120s)
  is_by_pointer = each(true, false)
  tab = start_night()
  tab.point_at(picture, 190.0, 240.0)
  if is_by_pointer { tab.pointer_down() } else { tab.key_down("left") }
  tab.key_down("right")
  wait(3s)
  expect is_in_jar(tab) and text_of(tab, "#dough") == "36 blobs"
  if is_by_pointer { tab.pointer_up() } else { tab.key_up("left") }
  wait(3s)
  expect not is_in_jar(tab) and text_of(tab, "#dough") == "39 blobs"
}

test "the dough follows the pointer only while it's held down" {
  tab = start_night()
  tab.point_at(picture, 420.0, 180.0)
  wait(2s)
  expect is_in_jar(tab) and tab.has_text(role(:status), "Press and hold to the right of the jar")
  tab.pointer_down()
  wait(3s)
  expect tab.has_text(role(:status), "Flour makes you bigger")
  expect text_of(tab, "#dough") == "39 blobs" and not is_in_jar(tab)
}

test "the dough follows a pointer that's dragged, and stops when it's let go" {
  set_time_limit(120s)
  is_let_go = each(false, true)
  tab = start_night()
  tab.point_at(picture, 190.0, 240.0)
  tab.pointer_down()
  wait(1s)
  expect is_in_jar(tab)
  tab.point_at(picture, 420.0, 180.0)
  if is_let_go { tab.pointer_up() }
  wait(3s)
  expect is_in_jar(tab) == is_let_go
}

type Interruption = release | blur | pause

test "a key isn't stuck down after it's let go, the window is left, or the night is paused" {
  set_time_limit(120s)
  tab = start_night()
  tab.key_down("right")
  wait(100ms)
  match each(Interruption.release, :blur, :pause) {
    :release => tab.key_up("right")
    :blur => {
      tab.hide()
      tab.show()
    }
    :pause => {
      tab.click("Pause")
      tab.key_up("right")
      tab.click("Keep oozing")
    }
  }

  wait(3s)
  expect is_in_jar(tab)
}

test "a finger steers, and stops when the browser takes the touch away" {
  tab = start_night(by_touch: true)
  tab.finger_down(picture, 420.0, 180.0)
  tab.cancel_touch()
  wait(3s)
  expect is_in_jar(tab)
  tab.finger_down(picture, 420.0, 180.0)
  wait(3s)
  expect not is_in_jar(tab)
}

test "a finger goes on steering after another has brushed the screen" {
  tab = start_night(by_touch: true)
  tab.finger_down(picture, 420.0, 180.0)
  tab.finger_down(picture, 100.0, 380.0, finger: 2)
  tab.finger_up(finger: 2)
  wait(3s)
  expect not is_in_jar(tab)
}

// Each finger has its own spot under the jar, where it pulls the dough nowhere.
fn spot_of(finger: Int) -> F64 { 130.0 + 30.0 * F64(finger) }

// The fingers that have the ring of the aim drawn round them, on the dark cupboard door.
fn ringed_fingers(tab: BrowserTab) -> List<Int> {
  wait(200ms)
  [1, 2, 3].filter(finger => tab.color_at(picture, spot_of(finger) + 8.5, 400.0).r > 150)
}

test "the newest finger that's still down steers, in whatever order they're lifted" {
  set_time_limit(120s)
  tab = start_night(by_touch: true)
  for order in [[1, 2, 3], [1, 3, 2], [2, 1, 3], [2, 3, 1], [3, 1, 2], [3, 2, 1]] {
    var down = List<Int>()
    for finger in 1..=3 {
      tab.finger_down(picture, spot_of(finger), 400.0, finger: finger)
      down.push(finger)
      expect ringed_fingers(tab) == [finger]
    }

    for finger in order {
      tab.finger_up(finger: finger)
      down.retain(other => other != finger)
      expect ringed_fingers(tab) == down[max(down.size - 1, 0)..]
    }
  }
}

test "pausing stops the clock until the dialog is closed" {
  set_time_limit(120s)
  tab = start_night()
  wait(1100ms)
  tab.press(each("escape", "p"))
  expect tab.is_visible(role(:dialog, "Paused"))
  wait(2s)
  tab.press("escape")
  expect not tab.is_visible(role(:dialog, "Paused")) and text_of(tab, "#time") == "10:01 pm"
  wait(1s)
  expect text_of(tab, "#time") == "10:02 pm"
}

test "holding Escape down leaves the night paused" {
  tab = start_night()
  tab.key_down("escape")
  tab.key_repeat("escape")
  expect tab.is_visible(role(:dialog, "Paused"))
}

// Holds a key down, and checks that its repeats change nothing that the first press did.
fn hold_steadily(tab: BrowserTab, key: Str) {
  tab.key_down(key)
  first = tab.screen()
  for _ in 0..3 {
    tab.key_repeat(key)
    expect tab.screen() == first
  }

  tab.key_up(key)
}

test "a key that's held down acts only once, in the kitchen or in the pause" {
  set_time_limit(120s)
  tab = start_night()
  for (opens, closes) in [("escape", "escape"), ("p", "enter"), ("enter", "enter")] {
    tab.focus("Pause")
    hold_steadily(tab, opens)
    expect tab.is_visible(role(:dialog, "Paused"))
    hold_steadily(tab, closes)
    expect not tab.is_visible(role(:dialog, "Paused"))
  }

  tab.focus("Mute")
  hold_steadily(tab, "enter")
  expect tab.attribute("Mute", "aria-pressed") == "true"
}

// How many separate stretches of dough are drawn just above the counter, where all else is blue or
// white.
fn pieces_drawn(tab: BrowserTab) -> Int {
  var pieces = 0, was_dough = false
  for x in 300..700 by 16 {
    color = tab.color_at(picture, F64(x), 400.0)
    is_dough = color.r > 150 and color.r > color.b + 20
    if is_dough and not was_dough { pieces += 1 }
    was_dough = is_dough
  }

  pieces
}

test "a quarter of the dough is left as a lump, and touching it takes it back" {
  set_time_limit(120s)
  tab = start_night()
  reach_the_counter(tab)
  hold(tab, ["left"], 500ms)
  if each(true, false) { tab.press("space") } else { tab.click("Leave a lump") }
  hold(tab, ["left"], 1200ms)
  expect text_of(tab, "#dough") == "36 blobs" and text_of(tab, "#left-behind") == "+12"
  expect pieces_drawn(tab) == 2
  hold(tab, ["right"], 1200ms)
  expect text_of(tab, "#dough") == "48 blobs" and text_of(tab, "#left-behind") == ""
  expect pieces_drawn(tab) == 1
}

test "one thumb can leave a lump while the other steers" {
  set_time_limit(120s)
  tab = start_night(by_touch: true)
  reach_the_counter(tab)
  tab.finger_down(picture, 100.0, 400.0)
  wait(500ms)
  tap_with_other_thumb(tab, "Leave a lump")
  wait(1200ms)
  expect text_of(tab, "#left-behind") == "+12"
}

test "every button over the kitchen takes a tap just once, whether or not a finger is steering" {
  set_time_limit(120s)
  tab = start_night(by_touch: true)
  if each(false, true) { tab.finger_down(picture, 190.0, 240.0) }
  expect tab.count(css(".hud button")) == 3

  tap_with_other_thumb(tab, "Mute")
  wait(500ms)
  expect tab.attribute("Mute", "aria-pressed") == "true"
  tap_with_other_thumb(tab, "Leave a lump")
  wait(500ms)
  expect tab.has_text(role(:status), "Now pull away")
  tap_with_other_thumb(tab, "Pause")
  wait(500ms)
  expect tab.is_visible(role(:dialog, "Paused"))
}

test "a finger that slides off a button doesn't press it" {
  tab = start_night(by_touch: true)
  if each(false, true) { tab.finger_down(picture, 190.0, 240.0) }
  tap_with_other_thumb(tab, "Mute")
  tab.finger_down("Mute", 24.0, 24.0, finger: 2)
  tab.finger_move(picture, 500.0, 250.0, finger: 2)
  tab.finger_up(finger: 2)
  wait(500ms)
  expect tab.attribute("Mute", "aria-pressed") == "true"
}

test "Space doesn't press the button that last had the focus" {
  tab = start_night()
  tab.click("Pause")
  tab.click("Keep oozing")
  tab.press("space")
  expect not tab.is_visible(role(:dialog, "Paused"))
}

test "Space leaves a lump with Shift held too" {
  tab = start_night()
  tab.focus("Pause")
  tab.press("shift+space")
  wait(500ms)
  expect not tab.is_visible(role(:dialog, "Paused")) and tab.has_text(role(:status), "pull away")
}

// What the page shows after a key has been held for half a second.
fn screen_after(key: Str, is_shifted: Bool) -> Text {
  tab = start_night()
  tab.focus("Mute")
  if is_shifted { tab.key_down("shift") }
  hold(tab, [key], 500ms)
  shown = tab.screen()
  tab.close()
  shown
}

test "Shift changes nothing that a key does" {
  set_time_limit(120s)
  key = each("space", "p", "escape")
  expect screen_after(key, true) == screen_after(key, false)
}

test "going back to the jar begins the night afresh" {
  tab = start_night()
  hold(tab, ["right"], 3s)
  tab.click("Pause")
  tab.click("Back to the jar")
  wait(200ms)
  expect text_of(tab, "#time") == "10:00 pm"
    and text_of(tab, "#dough") == "36 blobs"
    and is_in_jar(tab)
}

test "the morning accounts for every blob, and bakes only the player's piece" {
  set_time_limit(120s)
  tab = night_with_a_lump()
  sleep_until_morning(tab)
  expect tab.texts(css(".verdict h2")) == ["A dense white cob"]
  expect text_of(tab, "#ending") == "Found loose in the kitchen"
  expect text_of(tab, "#ledger")
    == "36 blobs from the jar + 12 from flour − 0 dried out − 12 left in lumps = 36 in the loaf"

  // It went about 470 along, 100 up, 300 down and 200 back, and cut the corners.
  expect tab.texts(css(".figures dd")) == ["288 g", "0%", "0.9 m"]
  expect tab.count(css(".rosettes li")) == 3 and tab.count(css(".rosettes .won")) == 0
}

test "the best loaf outlasts a worse night and a reload" {
  set_time_limit(120s)
  tab = start_night()
  hold(tab, ["right"], 3s)
  sleep_until_morning(tab)
  expect text_of(tab, "#best") == "Your best: a chewy white cob, 312 g, 0 rosettes"
  tab.click("Another night")
  expect text_of(tab, "#dough") == "36 blobs" and text_of(tab, "#time") == "10:00 pm"
  tab.reload()
  tab.click("Push the lid")
  sleep_until_morning(tab)
  expect tab.texts(css(".figures dd")) == ["288 g", "35%", "0.0 m"]
  expect text_of(tab, "#best") == "Your best: a chewy white cob, 312 g, 0 rosettes"
}

test "a saved record that can't be read is replaced" {
  tab = open_kitchen()
  tab.store(:local, "records", `{"best":7}`)
  tab.reload()
  tab.click("Push the lid")
  sleep_until_morning(tab)
  expect text_of(tab, "#best") == "Your best: a chewy white cob, 288 g, 0 rosettes"
}

test "the keys do nothing to a night that's over" {
  tab = start_night()
  sleep_until_morning(tab)
  for key in ["space", "escape", "right"] { tab.press(key) }
  expect tab.is_visible("Another night") and not tab.is_visible(role(:dialog, "Paused"))
}

type FakeSpeaker {}

FakeSpeaker is Speaker {
  fn start(self, _note: sounds.Note, _delay: F64) {}
}

test "eating, tearing and the morning start tones, and none does once Mute is pressed"
    with Speaker = FakeSpeaker {} {
  set_time_limit(120s)
  is_muted = each(true, false)
  tab = start_night()
  hold(tab, ["right"], 3s)
  expect text_of(tab, "#dough") == "39 blobs" and Speaker.start.calls.size > 0
  if is_muted { tab.click("Mute") }
  var heard = Speaker.start.calls.size

  hold(tab, ["right"], 2500ms)
  wait(500ms)
  expect text_of(tab, "#dough") == "48 blobs" and (Speaker.start.calls.size == heard) == is_muted
  heard = Speaker.start.calls.size

  hold(tab, ["left"], 500ms)
  tab.press("space")
  hold(tab, ["left"], 1200ms)
  expect text_of(tab, "#left-behind") == "+12" and (Speaker.start.calls.size == heard) == is_muted
  heard = Speaker.start.calls.size

  sleep_until_morning(tab)
  wait(1s)
  expect tab.is_visible("Another night") and (Speaker.start.calls.size == heard) == is_muted
}

test "muting is remembered" {
  tab = start_night()
  expect tab.attribute("Mute", "aria-pressed") == "false"
  tab.click("Mute")
  tab.reload()
  tab.click("Push the lid")
  expect tab.attribute("Mute", "aria-pressed") == "true"
}

test "the buttons fit on a phone, whichever way up it's held" {
  (width, height) = each((360, 740), (740, 360))
  tab = open_kitchen()
  tab.resize(width, height)
  expect is_on_screen(tab, "Push the lid", width, height)
  tab.click("Push the lid")
  for button in ["Mute", "Pause", "Leave a lump"] {
    expect is_on_screen(tab, button, width, height)
  }

  expect not tab.bounding_box("Leave a lump").overlaps(tab.bounding_box(role(:status)))
  tab.set_reduced_motion(true)
  sleep_until_morning(tab)
  expect is_on_screen(tab, "Another night", width, height)
}

test "the pause button stays on a narrow phone once there's a lump" {
  set_time_limit(120s)
  tab = night_with_a_lump()
  tab.resize(320, 568)
  expect is_on_screen(tab, "Pause", 320, 568)
}

test "at any width, every gauge, hint and button is on the screen, and none covers another" {
  set_time_limit(120s)
  tab = night_with_a_lump()
  for width in 260..760 by 20 {
    tab.resize(width, 568)
    boxes = tab.bounding_boxes(css(".gauges > div, .order, .hint, .hud button"))
    expect boxes.size == 9
    for i, box in boxes {
      expect 0.0 <= box.x and box.x + box.width <= F64(width) and box.y + box.height <= 568.0
      expect not boxes[..i].any(other => other.overlaps(box))
    }
  }
}

// How opaque the loaf's picture is, at a point that's given as shares of its width and height.
fn loaf_alpha(tab: BrowserTab, x: F64, y: F64) -> Int {
  box = tab.bounding_box(css("canvas.loaf"))
  tab.color_at(css("canvas.loaf"), box.width * x, box.height * y).a
}

test "the loaf is drawn lower once the gas has been knocked out" {
  set_time_limit(120s)
  tab = start_night()
  tab.set_reduced_motion(true)
  sleep_until_morning(tab)
  expect loaf_alpha(tab, 0.4, 0.58) == 255
  tab.click("Another night")
  hold(tab, ["right"], 5s)
  sleep_until_morning(tab)
  expect loaf_alpha(tab, 0.4, 0.58) == 0 and loaf_alpha(tab, 0.4, 0.74) == 255
}

test "the morning draws the trail where the dough went, and nowhere else" {
  set_time_limit(120s)
  tab = start_night()
  reach_the_counter(tab)
  sleep_until_morning(tab)

  // The view is at half size, from 228 down. This looks along the counter, 20 above it.
  wait(1s)
  expect trail_dots(tab, 480) == 0
  wait(9s)
  expect trail_dots(tab, 480) > 0 and trail_dots(tab, 1100) == 0
}

// How many pixels have the trail's red, in a small patch that starts at a distance from the wall.
fn trail_dots(tab: BrowserTab, from: Int) -> Int {
  var dots = 0
  for x in 0..10 by 2 {
    for y in 231..241 by 2 {
      color = tab.color_at(picture, F64(from / 2 + x), F64(y))
      if color.r == 156 and color.g == 61 { dots += 1 }
    }
  }

  dots
}

test "random clicks and keys never break the page" {
  set_time_limit(120s)
  tab = open_kitchen()
  tab.run_random_steps(25)
}
