// A whole night in the real page, played by keys and by what the hints say.
import test_tabs { BrowserTab, becomes_true, css, open_blank_tab, wait }

with test_tabs

// Holds some keys until the hint has these words in it.
fn hold_until(tab: BrowserTab, keys: [Str], words: Str) {
  for key in keys { tab.key_down(key) }
  expect becomes_true(15s, () => tab.has_text(css("main"), words))
  for key in keys { tab.key_up(key) }
}

fn hold_for(tab: BrowserTab, keys: [Str], time: Duration) {
  for key in keys { tab.key_down(key) }
  wait(time)
  for key in keys { tab.key_up(key) }
}

fn pass_a_gate(tab: BrowserTab) {
  hold_until(tab, ["right"], "Leave a lump here")
  tab.press("space")
  hold_until(tab, ["right"], "Go through")
}

test "a player who does as the hints say gets to the basket" {
  set_time_limit(180s)
  tab = open_blank_tab()
  tab.resize(480, 360)
  tab.set_frame_rate(10)
  tab.visit("/")
  hold_until(tab, ["right"], "cling under the shelf")
  hold_until(tab, ["right", "up"], "tied to a spoon")
  pass_a_gate(tab)
  hold_until(tab, ["right"], "Wait in the warmth")
  hold_for(tab, ["right"], 400ms)
  hold_until(tab, [], "cross under the hood")
  hold_for(tab, ["up"], 1500ms)
  hold_until(tab, ["right", "up"], "light enough for the fridge")
  hold_for(tab, ["right"], 1500ms)
  hold_until(tab, ["right", "up"], "A fall knocks the gas out")
  pass_a_gate(tab)
  hold_until(tab, ["right"], "Stay in the basket")
  hold_until(tab, [], "Another night")
  expect tab.has_text(css("#ending"), "In the basket by 10:")
  expect tab.is_visible(css(".rosettes .won", text: "Won: Reach the basket"))

  // Both lumps are still on their spoons, and the flame took two blobs.
  expect tab.texts(css("#ledger"))
    == ["36 blobs from the jar + 41 from flour − 2 dried out − 40 left in lumps = 35 in the loaf"]
}
