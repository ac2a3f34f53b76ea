// Starting a night, and the page as a whole.
import test_tabs { role, wait }
import ./support/page {
  is_in_jar, mixed, night_button, open_kitchen, open_week, picture, saved_week, sleep_until_morning,
  start_night, text_of,
}

with test_tabs

test "the clock waits for the lid to be pushed, and then a second is a minute" {
  tab = open_kitchen()
  wait(2s)
  expect is_in_jar(tab)
  tab.click("Push the lid")
  expect text_of(tab, "#time") == "10:00 pm" and not tab.is_visible("Push the lid")
  wait(3100ms)
  expect text_of(tab, "#time") == "10:03 pm" and is_in_jar(tab)
}

test "a key starts the night, and the gauges show the flour eaten and the gas knocked out" {
  set_time_limit(120s)
  tab = open_kitchen()
  tab.key_down(each("right", "d"))
  expect text_of(tab, "#dough") == "36 blobs" and text_of(tab, "#rise") == "35%"
  wait(3s)
  expect text_of(tab, "#dough") == "39 blobs" and not is_in_jar(tab)
  wait(2s)
  expect text_of(tab, "#rise") == "0%"
}

test "on the title, Right starts the night with Shift, but not with Ctrl, Alt or Meta" {
  tab = open_kitchen()
  for key in ["ctrl+right", "alt+right", "meta+right"] {
    tab.press(key)
    expect tab.is_visible("Push the lid") and text_of(tab, "#time") == ""
  }

  tab.press("shift+right")
  expect not tab.is_visible("Push the lid") and text_of(tab, "#time") == "10:00 pm"
}

test "on the title, a left click on the kitchen starts the night, and a right click doesn't" {
  tab = open_kitchen()

  // The title leaves the middle of so wide a kitchen uncovered.
  tab.resize(1280, 580)
  tab.right_click(picture)
  expect tab.is_visible("Push the lid") and text_of(tab, "#time") == ""
  tab.click(picture)
  expect not tab.is_visible("Push the lid") and text_of(tab, "#time") == "10:00 pm"
}

test "the keys do nothing to a night that's over" {
  tab = start_night()
  sleep_until_morning(tab)
  for key in ["space", "escape", "right"] { tab.press(key) }
  expect tab.is_visible("Another night") and not tab.is_visible(role(:dialog, "Paused"))
}

test "the window is drawn open on Thursday alone" {
  tab = open_week(saved_week([mixed; 4]), width: 1400)
  for name in ["Mon", "Tue", "Wed", "Thu", "Fri"] {
    tab.click(night_button(name))
    wait(200ms)

    // A shut window has a white bar down its middle, where an open one has the sky.
    expect (tab.color_at(picture, 580.0, 200.0).r < 100) == (name == "Thu")
  }
}

test "random clicks and keys never break the page" {
  set_time_limit(120s)
  tab = open_kitchen()
  tab.run_random_steps(25)
}
