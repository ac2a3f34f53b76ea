// Steering and pressing, by keys, a pointer or fingers.
import test_tabs { BrowserTab, role, wait }
import ./support/page { hold, is_in_jar, picture, start_night, text_of }

with test_tabs

test "the dough follows the pointer only while it's held down" {
  tab = start_night()
  tab.point_at(picture, 420.0, 180.0)
  wait(2s)
  expect is_in_jar(tab) and tab.has_text(role(:status), "Press and hold to the right of the jar")
  tab.pointer_down()
  wait(3s)
  expect tab.has_text(role(:status), "Flour makes you bigger")
  expect text_of(tab, "#dough") == "39 blobs" and not is_in_jar(tab)
}

test "the dough follows a pointer that's dragged, and stops when it's let go" {
  set_time_limit(120s)
  is_let_go = each(false, true)
  tab = start_night()
  tab.point_at(picture, 190.0, 240.0)
  tab.pointer_down()
  wait(1s)
  expect is_in_jar(tab)
  tab.point_at(picture, 420.0, 180.0)
  if is_let_go { tab.pointer_up() }
  wait(3s)
  expect is_in_jar(tab) == is_let_go
}

test "a pointer on the dough, or Left, holds it against Right until that alone is left down" {
  set_time_limit(120s)
  is_by_pointer = each(true, false)
  tab = start_night()
  tab.point_at(picture, 190.0, 240.0)
  if is_by_pointer { tab.pointer_down() } else { tab.key_down("left") }
  tab.key_down("right")
  wait(3s)
  expect is_in_jar(tab) and text_of(tab, "#dough") == "36 blobs"
  if is_by_pointer { tab.pointer_up() } else { tab.key_up("left") }
  wait(3s)
  expect not is_in_jar(tab) and text_of(tab, "#dough") == "39 blobs"
}

type Interruption = release | blur | pause

test "a key isn't stuck down after it's let go, the window is left, or the night is paused" {
  set_time_limit(120s)
  tab = start_night()
  tab.key_down("right")
  wait(100ms)
  match each(Interruption.release, :blur, :pause) {
    :release => tab.key_up("right")
    :blur => {
      tab.hide()
      tab.show()
    }
    :pause => {
      tab.click("Pause")
      tab.key_up("right")
      tab.click("Keep oozing")
    }
  }

  wait(3s)
  expect is_in_jar(tab)
}

test "a finger steers, and stops when the browser takes the touch away" {
  tab = start_night(by_touch: true)
  tab.finger_down(picture, 420.0, 180.0)
  tab.cancel_touch()
  wait(3s)
  expect is_in_jar(tab)
  tab.finger_down(picture, 420.0, 180.0)
  wait(3s)
  expect not is_in_jar(tab)
}

test "a finger goes on steering after another has brushed the screen" {
  tab = start_night(by_touch: true)
  tab.finger_down(picture, 420.0, 180.0)
  tab.finger_down(picture, 100.0, 380.0, finger: 2)
  tab.finger_up(finger: 2)
  wait(3s)
  expect not is_in_jar(tab)
}

// Each finger has its own spot under the jar, where it pulls the dough nowhere.
fn spot_of(finger: Int) -> F64 { 130.0 + 30.0 * F64(finger) }

// The fingers that have the ring of the aim drawn round them, on the dark cupboard door.
fn ringed_fingers(tab: BrowserTab) -> List<Int> {
  wait(200ms)
  [1, 2, 3].filter(finger => tab.color_at(picture, spot_of(finger) + 8.5, 400.0).r > 150)
}

test "the newest finger that's still down steers, in whatever order they're lifted" {
  set_time_limit(120s)
  tab = start_night(by_touch: true)
  for order in [[1, 2, 3], [1, 3, 2], [2, 1, 3], [2, 3, 1], [3, 1, 2], [3, 2, 1]] {
    var down = List<Int>()
    for finger in 1..=3 {
      tab.finger_down(picture, spot_of(finger), 400.0, finger: finger)
      down.push(finger)
      expect ringed_fingers(tab) == [finger]
    }

    for finger in order {
      tab.finger_up(finger: finger)
      down.retain(other => other != finger)
      expect ringed_fingers(tab) == down[max(down.size - 1, 0)..]
    }
  }
}

// Holds a key down, and checks that its repeats change nothing that the first press did.
fn hold_steadily(tab: BrowserTab, key: Str) {
  tab.key_down(key)
  first = tab.screen()
  for _ in 0..3 {
    tab.key_repeat(key)
    expect tab.screen() == first
  }

  tab.key_up(key)
}

test "a key that's held down acts only once, in the kitchen or in the pause" {
  set_time_limit(120s)
  tab = start_night()
  for (opens, closes) in [("escape", "escape"), ("p", "enter"), ("enter", "enter")] {
    tab.focus("Pause")
    hold_steadily(tab, opens)
    expect tab.is_visible(role(:dialog, "Paused"))
    hold_steadily(tab, closes)
    expect not tab.is_visible(role(:dialog, "Paused"))
  }

  tab.focus("Mute")
  hold_steadily(tab, "enter")
  expect tab.attribute("Mute", "aria-pressed") == "true"
}

test "Space doesn't press the button that last had the focus" {
  tab = start_night()
  tab.click("Pause")
  tab.click("Keep oozing")
  tab.press("space")
  expect not tab.is_visible(role(:dialog, "Paused"))
}

test "Space leaves a lump with Shift held too" {
  tab = start_night()
  tab.focus("Pause")
  tab.press("shift+space")
  wait(500ms)
  expect not tab.is_visible(role(:dialog, "Paused")) and tab.has_text(role(:status), "pull away")
}

// What the page shows after a key has been held for half a second.
fn screen_after(key: Str, is_shifted: Bool) -> Text {
  tab = start_night()
  tab.focus("Mute")
  if is_shifted { tab.key_down("shift") }
  hold(tab, [key], 500ms)
  shown = tab.screen()
  tab.close()
  shown
}

test "Shift changes nothing that a key does" {
  set_time_limit(120s)
  key = each("space", "p", "escape")
  expect screen_after(key, true) == screen_after(key, false)
}
