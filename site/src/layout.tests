// That the buttons and the words fit in a window of any size.
import test_tabs { css, role }
import ./art/camera { most_header_height }
import ./support/page {
  expect_the_hint_to_fit, hold, is_on_screen, mixed, night_with_a_lump, open_kitchen, open_week,
  saved_week, sleep_until_morning, start_on, text_of,
}

with test_tabs

test "the buttons fit on a phone, whichever way up it's held" {
  (width, height) = each((360, 740), (740, 360))
  tab = open_kitchen()
  tab.resize(width, height)
  expect is_on_screen(tab, "Push the lid", width, height)
  tab.click("Push the lid")
  for button in ["Mute", "Pause", "Leave a lump"] {
    expect is_on_screen(tab, button, width, height)
  }

  expect not tab.bounding_box("Leave a lump").overlaps(tab.bounding_box(role(:status)))
  tab.set_reduced_motion(true)
  sleep_until_morning(tab)
  expect is_on_screen(tab, "Another night", width, height)
}

test "the pause button stays on a narrow phone once there's a lump" {
  set_time_limit(120s)
  tab = night_with_a_lump()
  tab.resize(320, 568)
  expect is_on_screen(tab, "Pause", 320, 568)
}

test "at any width, every gauge, hint and button is on the screen, and none covers another" {
  set_time_limit(120s)
  tab = night_with_a_lump()
  for width in 260..760 by 20 {
    tab.resize(width, 568)
    boxes = tab.bounding_boxes(css(".gauges > div, .order, .hint, .hud button"))
    expect boxes.size == 9
    for i, box in boxes {
      expect 0.0 <= box.x and box.x + box.width <= F64(width) and box.y + box.height <= 568.0
      expect not boxes[..i].any(other => other.overlaps(box))
    }
  }
}

test "the order stays in view at any width, within the room that the camera leaves for it" {
  set_time_limit(180s)
  tab = start_on(each("Tue", "Wed", "Thu"), mixed)

  // A lump adds the fourth gauge.
  hold(tab, ["right"], 5s)
  tab.press("space")
  hold(tab, ["right"], 1500ms)
  expect text_of(tab, "#left-behind") != ""
  for width in [320, 360, 390, 480, 544, 545, 704, 705, 740, 844, 1024, 1025, 1280] {
    tab.resize(width, 620)
    expect is_on_screen(tab, css(".order li, .hud button"), width, 620)
    boxes = tab.bounding_boxes(css(".gauges > div, .order li, .hud button"))
    for i, box in boxes { expect not boxes[..i].any(other => other.overlaps(box)) }
    if width < 360 { continue }
    for box in tab.bounding_boxes(css(".gauges, .order")) {
      expect box.y + box.height <= most_header_height(F64(width))
    }
  }
}

test "the first hint fits in its bar, with the longest news in front of it" {
  tab = start_on("Thu", mixed)
  expect_the_hint_to_fit(tab)
}

test "the nights and the longest brief fit on a phone, on the title and in the morning" {
  set_time_limit(120s)
  (width, height) = each((320, 568), (360, 740), (740, 360), (568, 320))
  tab = open_week(saved_week([mixed; 3]), width: width, height: height)
  expect is_on_screen(tab, css(".title button, .brief"), width, height)
  expect tab.bounding_boxes(css(".nights button"))
    .all(box => box.width >= 40.0 and box.height >= 40.0)
  tab.tap("Push the lid")
  sleep_until_morning(tab)
  expect is_on_screen(tab, css(".morning button, .brief"), width, height)
  expect tab.bounding_boxes(css(".nights button"))
    .all(box => box.width >= 40.0 and box.height >= 40.0)
}
