// What the page's tests share, to open it, play it and read it back. A helper that only one file
// needs is kept in that file.
import json
import test_tabs { BrowserTab, css, open_blank_tab, wait }
import ../art/camera { most_footer_height }
import ../rules/jar { Jar }

pub const picture = css("canvas.kitchen")

pub const mixed = Jar { white: 26, wholemeal: 7, rye: 7, seeds: 0 }

// A week with these jars from Tuesday on, as it's saved.
pub fn saved_week(jars: [Jar], is_finished: Bool = false) -> Text {
  "\{\"jars\":[{jars.map(it => json.encode(it)).join(",")}],\"is_finished\":{is_finished}}"
}

// The title, with nothing saved. At 800 by 580, a pixel is a kitchen unit.
pub fn open_kitchen(width: Int = 800, height: Int = 580, has_touch: Bool = false) -> BrowserTab {
  tab = open_blank_tab()
  if has_touch { tab.add_touch_screen() }
  load(tab, width, height)
  tab
}

// The title, with a saved week, a touch screen and a morning that doesn't slide in.
pub fn open_week(text: Str, width: Int = 800, height: Int = 580) -> BrowserTab {
  tab = open_blank_tab()
  tab.add_touch_screen()
  tab.set_reduced_motion(true)
  tab.store(:local, "week", text)
  load(tab, width, height)
  tab
}

// The night runs at its usual speed, in fewer frames.
fn load(tab: BrowserTab, width: Int, height: Int) {
  tab.resize(width, height)
  tab.set_frame_rate(10)
  tab.visit("/")
  wait(200ms)
}

// Starts Monday, with nothing saved.
pub fn start_night(by_touch: Bool = false) -> BrowserTab {
  tab = open_kitchen(has_touch: by_touch)
  if by_touch { tab.tap("Push the lid") } else { tab.click("Push the lid") }
  tab
}

// Starts a night of a week that has the same jar for all of them.
pub fn start_on(name: Str, jar: Jar, width: Int = 800, height: Int = 580) -> BrowserTab {
  tab = open_week(saved_week([jar; 4]), width: width, height: height)
  tab.click(night_button(name))
  tab.click("Push the lid")
  tab
}

pub fn night_button(name: Str) -> Text { css(".nights button", text: name) }

pub fn hold(tab: BrowserTab, keys: [Str], time: Duration) {
  for key in keys { tab.key_down(key) }
  wait(time)
  for key in keys { tab.key_up(key) }
}

pub fn tap_with_other_thumb(tab: BrowserTab, button: Str) {
  tab.finger_down(button, 24.0, 24.0, finger: 2)
  tab.finger_up(finger: 2)
}

// Pours Monday's dough down to the counter, and along it to the right, eating 12 pinches.
pub fn reach_the_counter(tab: BrowserTab) {
  hold(tab, ["right"], 5500ms)
  wait(500ms)
  expect text_of(tab, "#dough") == "48 blobs"
}

// A night in which a lump has been left, so that all four gauges show.
pub fn night_with_a_lump() -> BrowserTab {
  tab = start_night()
  reach_the_counter(tab)
  hold(tab, ["left"], 500ms)
  tab.press("space")
  hold(tab, ["left"], 1200ms)
  expect text_of(tab, "#left-behind") == "+12"
  tab
}

pub fn sleep_until_morning(tab: BrowserTab) {
  tab.click("Pause")
  tab.click("Sleep until morning")
  wait(100ms)
}

// The text of each match, with a bar between them.
pub fn text_of(tab: BrowserTab, selector: Str) -> Text { tab.texts(css(selector)).join("|") }

// The nights that can be chosen, those that are marked as filled, and the one that's chosen.
pub fn offer(tab: BrowserTab) -> List<Text> {
  [":enabled", ".filled", "[aria-pressed=true]"].map(
    it => tab.texts(css(".nights button{it}")).join(" ")
  )
}

// Nothing else near the jar is as pale as dough.
pub fn is_in_jar(tab: BrowserTab) -> Bool {
  color = tab.color_at(picture, 170.0, 242.0)
  color.r > 180 and color.g > 160
}

// Whether there's a match, and each is wholly inside a window of this size.
pub fn is_on_screen(tab: BrowserTab, target: Str, width: Int, height: Int) -> Bool {
  boxes = tab.bounding_boxes(target)
  not boxes.is_empty() and boxes.all(box => {
    box.x >= 0.0
      and box.y >= 0.0
      and box.x + box.width <= F64(width)
      and box.y + box.height <= F64(height)
  })
}

pub fn expect_the_hint_to_fit(tab: BrowserTab) {
  for width in [320, 360, 480, 481, 704, 705, 800, 1100] {
    tab.resize(width, 620)
    for box in tab.bounding_boxes(css(".hint, .lump")) {
      expect box.y >= 620.0 - most_footer_height(F64(width))
    }
  }
}
