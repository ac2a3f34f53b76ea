// The pause.
import test_tabs { css, role, wait }
import ./support/page {
  hold, is_in_jar, mixed, night_button, open_week, saved_week, start_night, text_of,
}

with test_tabs

test "pausing stops the clock until the dialog is closed" {
  set_time_limit(120s)
  tab = start_night()
  wait(1100ms)
  tab.press(each("escape", "p"))
  expect tab.is_visible(role(:dialog, "Paused"))
  wait(2s)
  tab.press("escape")
  expect not tab.is_visible(role(:dialog, "Paused")) and text_of(tab, "#time") == "10:01 pm"
  wait(1s)
  expect text_of(tab, "#time") == "10:02 pm"
}

test "holding Escape down leaves the night paused" {
  tab = start_night()
  tab.key_down("escape")
  tab.key_repeat("escape")
  expect tab.is_visible(role(:dialog, "Paused"))
}

test "going back to the jar begins the night afresh" {
  tab = start_night()
  hold(tab, ["right"], 3s)
  tab.click("Pause")
  tab.click("Back to the jar")
  wait(200ms)
  expect text_of(tab, "#time") == "10:00 pm"
    and text_of(tab, "#dough") == "36 blobs"
    and is_in_jar(tab)
}

test "the pause says to press again" {
  tab = open_week(saved_week([]))
  tab.click("Push the lid")
  tab.click("Pause")
  expect tab.has_text(role(:dialog, "Paused"), "press again for more, then pull away")
}

test "the pause says how soon lumps dry on that night" {
  (name, words) = each(("Thu", "dry after 15 seconds"), ("Fri", "dry after half a minute"))
  tab = open_week(saved_week([mixed; 4]))
  tab.click(night_button(name))
  tab.click("Push the lid")
  tab.click("Pause")
  expect tab.has_text(css(".how"), words)
  expect tab.has_text(css(".how"), "your lumps become Friday's jar") == (name == "Thu")
}
