// Choosing a night, and what the browser keeps of the week.
import test_tabs { css, open_blank_tab, wait }
import ./rules/jar { all_white }
import ./support/page {
  mixed, night_button, offer, open_week, saved_week, sleep_until_morning, text_of,
}

with test_tabs

test "with nothing saved, only Monday can be chosen" {
  tab = open_blank_tab()
  tab.visit("/")
  expect offer(tab) == ["Mon", "", "Mon"] and tab.count(css(".nights button")) == 5
  expect text_of(tab, ".brief") == "Monday. The baker wants any loaf."
}

test "the title suggests the latest open night, which starts from its own jar" {
  tab = open_week(saved_week([mixed, all_white(48)]))
  expect offer(tab) == ["Mon Tue Wed", "Mon Tue", "Wed"]
  expect tab.is_visible("Tuesday, order filled") and tab.is_disabled("Thursday")
  tab.click("Push the lid")
  expect text_of(tab, "#dough") == "48 blobs" and text_of(tab, "#rise") == "35%"
}

test "the title tells each night's difference and order, and a tap chooses it" {
  tab = open_week(saved_week([mixed; 4], is_finished: true))
  expect offer(tab) == ["Mon Tue Wed Thu Fri", "Mon Tue Wed Thu Fri", "Fri"]
  for (name, brief) in [
    (
      "Tue",
      "Tuesday. The spoons need 18 and 28 blobs. The baker wants at least 400 g, and at least a quarter rye.",
    ),
    (
      "Wed",
      "Wednesday. The kettle is cold. The baker wants from 160 to 200 g, risen to 75% or more.",
    ),
    (
      "Thu",
      "Thursday. A window is open, so lumps dry twice as fast. The baker wants a seeded loaf, risen less than 20%.",
    ),
    ("Fri", "Friday. It starts at 2 am, so you have four minutes. The baker wants at least 720 g."),
  ] {
    tab.tap(night_button(name))
    expect text_of(tab, ".brief") == brief and offer(tab)[2] == name
  }

  tab.tap("Push the lid")
  expect text_of(tab, "#time") == "2:00 am"
}

test "the keys alone choose a night, on the title and in the morning" {
  set_time_limit(120s)
  tab = open_week(saved_week([mixed, all_white(48)]))
  for key in ["shift+tab", "shift+tab", "space"] { tab.press(key) }
  expect offer(tab)[2] == "Tue"
  tab.press("right")
  expect text_of(tab, "#dough") == "40 blobs"
  for key in ["escape", "tab", "enter"] { tab.press(key) }
  wait(100ms)
  expect offer(tab) == ["Mon Tue Wed", "Mon Tue", "Tue"]
  for key in ["tab", "enter"] { tab.press(key) }
  expect text_of(tab, ".brief") == "Monday. The baker wants any loaf."
  for key in ["tab", "tab", "tab", "enter"] { tab.press(key) }
  expect text_of(tab, "#dough") == "36 blobs"
}

test "after a missed order the morning suggests the same night, which has the same jar" {
  before = saved_week([mixed])
  tab = open_week(before)
  tab.click("Push the lid")
  sleep_until_morning(tab)
  expect offer(tab) == ["Mon Tue", "Mon", "Tue"] and tab.stored(:local, "week") == before
  tab.click("Another night")
  expect text_of(tab, "#dough") == "40 blobs"
}

test "another tab's jar is taken up by the title, but not by going back to the jar" {
  tab = open_week(saved_week([mixed, mixed]))
  tab.click(night_button("Tue"))
  tab.store(:local, "week", saved_week([all_white(30), mixed]))
  wait(100ms)
  tab.click("Push the lid")
  expect text_of(tab, "#dough") == "30 blobs"
  tab.store(:local, "week", saved_week([all_white(24), mixed]))
  tab.click("Pause")
  tab.click("Back to the jar")
  expect text_of(tab, "#dough") == "30 blobs"
  tab.click("Pause")
  expect text_of(tab, ".brief").starts_with("Tuesday.")
}

const old_best = `{"best":{"name":"A lofty rye miche","grams":760,"rosettes":3}}`

test "a damaged week opens only Monday, and a best loaf from before the week is kept" {
  set_time_limit(120s)
  sound = saved_week([mixed, mixed])
  tab = open_week(
    each(sound[..40], sound.replace("26", "260"), saved_week([mixed], is_finished: true))
  )
  tab.store(:local, "records", old_best)
  tab.reload()
  expect offer(tab) == ["Mon", "", "Mon"]
  tab.click("Push the lid")
  expect text_of(tab, "#dough") == "36 blobs"
  sleep_until_morning(tab)
  expect text_of(tab, "#best") == "Your best: a lofty rye miche, 760 g, 3 rosettes"
}

test "if the week is wiped in the night, the morning only offers Monday" {
  tab = open_week(saved_week([mixed, mixed]))
  tab.click("Push the lid")
  tab.store(:local, "week", saved_week([]))
  sleep_until_morning(tab)
  expect offer(tab) == ["Mon", "", "Mon"]
  tab.click("Another night")
  expect text_of(tab, "#dough") == "36 blobs"
}
