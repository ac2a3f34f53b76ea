// When tones start, and Mute.
import test_tabs { wait }
import ./support/page { hold, sleep_until_morning, start_night, text_of }

with test_tabs

type FakeSpeaker {}

FakeSpeaker is Speaker {
  fn start(self, _note: Note, _delay: F64) {}
}

test "eating, tearing and the morning start tones, and none does once Mute is pressed"
    with Speaker = FakeSpeaker {} {
  set_time_limit(120s)
  presses_mute = each(true, false)
  tab = start_night()
  hold(tab, ["right"], 3s)
  expect text_of(tab, "#dough") == "39 blobs" and Speaker.start.calls.size > 0
  if presses_mute { tab.click("Mute") }
  var heard = Speaker.start.calls.size

  hold(tab, ["right"], 2500ms)
  wait(500ms)
  expect text_of(tab, "#dough") == "48 blobs"
    and (Speaker.start.calls.size == heard) == presses_mute
  heard = Speaker.start.calls.size

  hold(tab, ["left"], 500ms)
  tab.press("space")
  hold(tab, ["left"], 1200ms)
  expect text_of(tab, "#left-behind") == "+12"
    and (Speaker.start.calls.size == heard) == presses_mute
  heard = Speaker.start.calls.size

  sleep_until_morning(tab)
  wait(1s)
  expect tab.is_visible("Another night") and (Speaker.start.calls.size == heard) == presses_mute
}

test "muting is remembered" {
  tab = start_night()
  expect tab.attribute("Mute", "aria-pressed") == "false"
  tab.click("Mute")
  tab.reload()
  tab.click("Push the lid")
  expect tab.attribute("Mute", "aria-pressed") == "true"
}
