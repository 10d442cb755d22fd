// Starting again, and the question that comes first.
import test_tabs { BrowserTab, css, wait }
import ./builder
import ./testing/probe { Probe, polar }
import ./testing/tabs { forecast, is_asking, landed, open_still_page, open_touch_screen, selected }
import ./testing/worlds { swift }

with test_tabs

fn chosen(tab: BrowserTab) -> List<Text> {
  tab.texts(css("[aria-label='Start again from'] [aria-pressed=true]"))
}

test "Space on the constellation that was clicked asks, and Space again keeps the sky" {
  set_time_limit(2m)
  tab = open_still_page()
  for button in ["Pause", "Loom"] { tab.click(button) }
  tab.press("l")
  wait(3s)
  for key in ["b", "space"] { tab.press(key) }
  expect is_asking(tab) and tab.is_focused("Keep my sky")
  for key in ["ctrl+z", "l", "space"] { tab.press(key) }
  expect not is_asking(tab) and tab.is_visible("Play")
  expect forecast(tab) == "919 (+120), 2.2 s (−1.4), 42 (−108)"

  for earlier in ["799 (−120), 3.6 s (+1.4), 150 (+108)", "771 (−28), 3.8 s (+0.2), 179 (+29)"] {
    tab.press("ctrl+z")
    expect forecast(tab) == earlier
  }

  tab.click("Ferries")
  expect not is_asking(tab) and forecast(tab) == "254, 8.2 s, 385"
}

test "the question names the constellation, which isn't chosen until the answer is to start again" {
  set_time_limit(2m)
  tab = open_still_page()
  tab.press("l")
  tab.click("Ferries")
  expect is_asking(tab) and tab.has_text(css("dialog"), "Ferries") and chosen(tab) == ["Loom"]
  tab.press("escape")
  expect not is_asking(tab) and chosen(tab) == ["Loom"]
  expect forecast(tab) == "799 (+28), 3.6 s (−0.2), 150 (−29)"

  for button in ["Ferries", "Start again"] { tab.click(button) }
  expect forecast(tab) == "254, 8.2 s, 385" and tab.is_disabled("Undo")
  expect chosen(tab) == ["Ferries"]
}

test "starting again keeps the pause, the pace and what a tap launches, and selects the station" {
  set_time_limit(2m)
  tab = Probe.paused(:loom).tab
  for button in ["Fast", "A camera"] { tab.click(button) }
  tab.press("b")
  for button in ["Ferries", "Start again"] { tab.click(button) }
  expect tab.texts(css("[aria-pressed=true]")) == ["A camera", "Ferries", "Fast"]
  expect tab.is_visible("Play") and selected(tab) == "Harbor"
  expect forecast(tab) == "254, 8.2 s, 385"
}

test "while it asks, time goes on, and no key or tap changes the sky" {
  set_time_limit(2m)
  var probe = Probe()
  probe.tab.press("l")
  _ = builder.add(edit probe.twin, :relay, 12_200, 0)
  probe.tab.click("Bare")

  // This is outside the question, over the sky.
  probe.tab.point_at(css("dialog"), 100.0, -100.0)
  probe.tab.pointer_down()
  probe.tab.pointer_up()
  for key in ["ctrl+z", "up", "r", "delete", "b"] { probe.tab.press(key) }
  probe.skip(20)
  expect is_asking(probe.tab)
  probe.tab.press("escape")
  expect forecast(probe.tab) == "799 (+28), 3.6 s (−0.2), 150 (−29)"
  expect landed(probe.tab) == "{probe.twin.network.landed}"
}

// Swift is held 6,300 km up, and Space has been pressed on Ferries.
fn asked_during_a_drag() -> Probe {
  probe = Probe.paused(:loom)
  probe.drag(probe.place(swift), polar(2.05, 180.0))
  wait(100ms)
  probe.tab.press_in("Ferries", "space")
  expect is_asking(probe.tab)
  probe
}

test "a drag is worth asking about, and is kept whenever it's let go" {
  set_time_limit(2m)
  probe = asked_during_a_drag()
  is_let_go_first = each(false, true)
  if is_let_go_first { probe.tab.pointer_up() }
  probe.tab.press("escape")
  expect probe.tab.is_disabled("Undo") != is_let_go_first
  if not is_let_go_first { probe.tab.pointer_up() }
  expect probe.tab.has_text(css(".inspector hgroup"), "6,300 km up")
  probe.tab.click("Undo")
  expect forecast(probe.tab) == "771 (+79), 3.8 s (−0.4), 179 (−84)"
}

test "a drag doesn't go on into the new sky" {
  set_time_limit(2m)
  probe = asked_during_a_drag()
  probe.tab.press_in("Start again", "enter")
  for height in [10_400.0, 12_000.0] {
    probe.point(polar(height / 6000.0, 90.0))
    wait(100ms)
  }

  probe.tab.pointer_up()
  expect forecast(probe.tab) == "254, 8.2 s, 385" and probe.tab.is_disabled("Undo")
}

test "the question fits a small phone, and one that's held sideways" {
  set_time_limit(2m)
  (width, height) = each((320, 568), (844, 390))
  tab = open_touch_screen(width, height)
  tab.press("l")
  tab.tap("Necklace")
  wait(1s)
  for box in tab.bounding_boxes(css("dialog, dialog button")) {
    expect 0.0 <= box.x and box.x + box.width <= F64(width)
    expect 0.0 <= box.y and box.y + box.height <= F64(height)
  }

  expect not tab.overflows_horizontally(css("dialog, dialog button"))
}
