// Starting again, and the question that comes first.
import test_tabs { BrowserTab, css, wait }
import ./panels/forecast { figures, fresh_loom, settle }

with test_tabs

fn forecast(tab: BrowserTab) -> Text {
  settle()
  figures(tab).join(", ")
}

fn is_asking(tab: BrowserTab) -> Bool { tab.is_visible("Keep my sky") }

fn chosen(tab: BrowserTab) -> List<Text> {
  tab.texts(css("[aria-label='Start again from'] [aria-pressed=true]"))
}

test "Space on the constellation that was clicked asks, and Space again keeps the sky" {
  set_time_limit(2m)
  tab = fresh_loom()
  for button in ["Pause", "Loom"] { tab.click(button) }
  tab.press("l")
  wait(3s)
  for key in ["b", "space"] { tab.press(key) }
  expect is_asking(tab) and tab.is_focused("Keep my sky")
  for key in ["ctrl+z", "l", "space"] { tab.press(key) }
  expect not is_asking(tab) and forecast(tab) == "919, 2.2 s, 42" and tab.is_visible("Play")

  for earlier in ["799, 3.6 s, 150", "771, 3.8 s, 179"] {
    tab.press("ctrl+z")
    expect forecast(tab) == earlier
  }

  tab.click("Ferries")
  expect not is_asking(tab) and forecast(tab) == "254, 8.2 s, 385"
}

test "the question names the constellation, which isn't chosen until the answer is to start again" {
  set_time_limit(2m)
  tab = fresh_loom()
  tab.press("l")
  tab.click("Ferries")
  expect is_asking(tab) and tab.has_text(css("dialog"), "Ferries") and chosen(tab) == ["Loom"]
  tab.press("escape")
  expect not is_asking(tab) and forecast(tab) == "799, 3.6 s, 150" and chosen(tab) == ["Loom"]

  for button in ["Ferries", "Start again"] { tab.click(button) }
  expect forecast(tab) == "254, 8.2 s, 385" and tab.is_disabled("Undo")
  expect chosen(tab) == ["Ferries"]
}
