// Undoing, as it's done on the page.
import test_tabs { BrowserTab, css, wait }
import ./panels/forecast { differences, figures, fresh_loom, settle }

with test_tabs

// The forecast that's due, as in "771 (−148), 3.8 s (same), 179 (+137)".
fn reading(tab: BrowserTab) -> Text {
  settle()
  gains = differences(tab).map(gain => if gain.is_empty() { "" } else { " ({gain.cut(' ').0})" })
  List.filled_by(3, index => figures(tab)[index] + gains[index]).join(", ")
}

// A station's timetable leaves out the other stations, so this looks at the next node's too.
fn has(tab: BrowserTab, name: Str) -> Bool {
  if tab.count(css(".inspector h2")) == 0 { tab.press("n") }
  for _ in 0..2 {
    if tab.texts(css(".inspector h2, .track button")).has(name) { return true }
    tab.press("n")
  }

  false
}

test "changes less than two seconds apart are undone together" {
  set_time_limit(2m)
  tab = fresh_loom()
  expect tab.is_disabled("Undo")
  tab.press("ctrl+z")
  expect figures(tab) == ["771", "3.8 s", "179"] and reading(tab) == "771, 3.8 s, 179"

  for key in ["l", "b"] {
    tab.press(key)
    wait(1s)
  }

  expect has(tab, "Ibis") and has(tab, "Meadow")
  tab.click("Undo")
  expect figures(tab) == ["", "", ""]
  expect reading(tab) == "771 (−148), 3.8 s (+1.6), 179 (+137)"
  expect not has(tab, "Ibis") and not has(tab, "Meadow") and tab.is_disabled("Undo")
}

test "each undo takes back one more change, and is judged by itself" {
  set_time_limit(2m)
  tab = fresh_loom()
  tab.press("l")
  wait(3s)
  tab.press("b")
  wait(1s)
  undo = each("ctrl+z", "meta+z")
  tab.press(undo)
  expect reading(tab) == "799 (−120), 3.6 s (+1.4), 150 (+108)"
  expect has(tab, "Ibis") and not has(tab, "Meadow")
  wait(800ms)
  tab.press(undo)
  expect reading(tab) == "771 (−28), 3.8 s (+0.2), 179 (+29)"
  expect not has(tab, "Ibis") and tab.is_disabled("Undo")
}

test "a satellite that's retiring is put back in service" {
  set_time_limit(2m)
  tab = fresh_loom()
  for button in ["Tern", "Retire"] { tab.click(button) }
  expect tab.is_visible("Leaves once its tiles are handed on")
  tab.click("Undo")
  expect not tab.is_visible("Leaves once its tiles are handed on") and not tab.is_disabled("Retire")
  expect reading(tab) == "771 (+75), 3.8 s (−0.2), 179 (−73)"
}

test "starting again leaves nothing to undo, and a change isn't part of the undo before it" {
  set_time_limit(2m)
  tab = fresh_loom()
  tab.press("l")
  tab.click("Ferries")
  expect tab.is_disabled("Undo")
  for _ in 0..2 {
    tab.press("b")
    expect has(tab, "Meadow") and reading(tab) == "362 (+108), 4.9 s (−3.3), 277 (−108)"
    tab.click("Undo")
    expect not has(tab, "Meadow") and reading(tab) == "254 (−108), 8.2 s (+3.3), 385 (+108)"
    expect tab.is_disabled("Undo")
  }
}

test "keys that cancel out are passed over" {
  set_time_limit(2m)
  tab = fresh_loom()
  for key in ["right", "left"] { tab.press(key) }
  expect tab.is_disabled("Undo")
  wait(3s)
  tab.press("l")
  wait(3s)
  for key in ["r", "r", "ctrl+z"] { tab.press(key) }
  expect reading(tab) == "771 (−28), 3.8 s (+0.2), 179 (+29)" and tab.is_disabled("Undo")
}

test "a key that's held down undoes only once" {
  set_time_limit(2m)
  tab = fresh_loom()
  tab.press("l")
  wait(3s)
  tab.press("b")
  for key in ["ctrl", "z"] { tab.key_down(key) }
  tab.key_repeat("z")
  for key in ["z", "ctrl"] { tab.key_up(key) }
  expect has(tab, "Ibis") and not has(tab, "Meadow")
}
