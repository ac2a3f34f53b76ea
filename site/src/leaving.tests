// Pressing the lump button again, in the page.
import test_tabs { BrowserTab, becomes_true, css, role, wait }
import ./progress { open_week, saved_week, text_of }
import ./rules/jar { all_white }

with test_tabs

const button = css(".lump")
const picture = css("canvas.kitchen")

fn hold(tab: BrowserTab, key: Str, time: Duration) {
  tab.key_down(key)
  wait(time)
  tab.key_up(key)
}

// Friday's dough at rest on the counter, having eaten 15 pinches on the shelf and under it.
fn on_the_counter(blobs: u8) -> BrowserTab {
  tab = open_week(saved_week([all_white(blobs - 15); 4]), width: 480, height: 360)
  tab.click("Push the lid")
  hold(tab, "right", 4700ms)
  tab.key_down("left")
  expect becomes_true(5s, () => text_of(tab, "#dough") == "{blobs} blobs")
  tab.key_up("left")
  wait(1s)
  expect text_of(tab, "#dough, #left-behind") == "{blobs} blobs"
  tab
}

// What the button reads, which is also what a screen reader calls it.
fn words(tab: BrowserTab) -> Text {
  expect tab.name_of(button) == text_of(tab, ".lump .words")
  tab.name_of(button)
}

type Way = space | focused_space | enter | click | tap | other_thumb

fn press(tab: BrowserTab, way: Way) {
  match way {
    :space => tab.press("space")
    :focused_space => tab.press_in(button, "space")
    :enter => tab.press_in(button, "enter")
    :click => tab.click(button)
    :tap => tab.tap(button)
    :other_thumb => {
      tab.finger_down(button, 24.0, 24.0, finger: 2)
      tab.finger_up(finger: 2)
    }
  }
}

test "each press counts once, by a key, a click or a tap, and the button says how many are planted" {
  set_time_limit(180s)
  way = each(Way.all)
  tab = on_the_counter(60)
  expect words(tab) == "Leave a lump"
  if way == :other_thumb { tab.finger_down(picture, 240.0, 230.0) }
  for count in [15, 19, 23] {
    press(tab, way)
    wait(100ms)
    expect words(tab) == "Leave more ({count})" and text_of(tab, "#dough") == "60 blobs"
  }
}

test "a key that's held down plants one lump, even if the button has the focus" {
  set_time_limit(120s)
  (key, is_focused) = each(("space", false), ("space", true), ("enter", true))
  tab = on_the_counter(60)
  if is_focused { tab.focus(button) }
  tab.key_down(key)
  for _ in 0..20 {
    wait(100ms)
    tab.key_repeat(key)
  }

  tab.key_up(key)
  wait(100ms)
  expect words(tab) == "Leave more (15)"
}

test "the button offers a new lump once the eight seconds have run out, or the lump has torn off" {
  set_time_limit(120s)
  tab = on_the_counter(60)
  tab.press("space")
  wait(6s)
  tab.press("space")
  wait(7s)
  expect words(tab) == "Leave more (19)"
  wait(2s)
  expect words(tab) == "Leave a lump" and text_of(tab, "#dough") == "60 blobs"

  tab.press("space")
  expect words(tab) == "Leave more (15)"
  tab.key_down("right")
  expect becomes_true(2s, () => text_of(tab, "#left-behind") == "+15")
  tab.key_up("right")
  expect words(tab) == "Leave a lump" and text_of(tab, "#dough") == "45 blobs"
  tab.press("space")
  expect words(tab) == "Leave more (11)"
}

test "the button is disabled just short of half, and the keys still pull away from that lump" {
  set_time_limit(120s)
  tab = on_the_counter(44)
  for _ in 0..4 { tab.click(button) }
  expect words(tab) == "Leave more (21)" and tab.is_disabled(button)
  tab.press("space")
  hold(tab, "left", 700ms)
  expect text_of(tab, "#dough, #left-behind") == "23 blobs|+21"
  expect words(tab) == "Leave a lump" and tab.is_enabled(button)
}

test "the pause says to press again" {
  tab = open_week(saved_week([]))
  tab.click("Push the lid")
  tab.click("Pause")
  expect tab.has_text(role(:dialog, "Paused"), "Press again first to leave four more blobs")
}
