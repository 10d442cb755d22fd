import test_tabs { css, wait }
import ./testing/probe { Probe, polar }
import ./testing/tabs { differences, figures, forecast, selected, settle }

with test_tabs

// This is README.md's example.
test "B builds a station that improves Loom, and no key reaches the sky through the help" {
  set_time_limit(2m)
  tab = Probe.paused(:loom).tab
  expect forecast(tab) == "771, 3.8 s, 179"
  tab.press("b")
  settle()
  expect selected(tab) == "Meadow" and figures(tab) == ["896", "2.3 s", "64"]
  expect differences(tab) == ["+125 better", "−1.5 better", "−115 better"]

  tab.press("?")
  expect tab.count(css(".help")) == 1
  for key in ["l", "delete", "ctrl+z", "p", "escape"] { tab.press(key) }
  expect tab.count(css(".help")) == 0 and forecast(tab) == "896 (+125), 2.3 s (−1.5), 64 (−115)"
  expect selected(tab) == "Meadow" and tab.is_visible("Play")
}

test "a launch that's refused is no change, and leaves the forecast and the selection alone" {
  set_time_limit(2m)
  tab = Probe.paused(:loom).tab
  tab.click("A camera")
  for _ in 0..2 {
    tab.press("l")
    wait(3s)
  }

  expect figures(tab) == ["913", "4.2 s", "396"] and differences(tab)[0] == "+44 better"
  tab.press("l")
  expect tab.is_visible("Every camera is in use. Retire one to add another.")
  expect figures(tab) == ["913", "4.2 s", "396"] and selected(tab) == "Corona"

  tab.press("ctrl+z")
  settle()
  expect figures(tab) == ["869", "4.0 s", "259"] and selected(tab) is none
}

test "N and F go round, and the keys that move things do nothing while nothing is selected" {
  set_time_limit(2m)
  probe = Probe.paused(:bare)
  for name in ["Iris", "Vesper", "Harbor", "Iris"] {
    probe.tab.press("n")
    expect selected(probe.tab) == name
  }

  for pace in ["Fast", "Slow", "Steady"] {
    probe.tab.press("f")
    expect probe.tab.texts(css("[aria-label=Pace] [aria-pressed=true]")) == [pace]
  }

  probe.tap(polar(3.0, 0.0))
  expect selected(probe.tab) is none
  for key in ["delete", "r", "up", "down", "left", "right"] { probe.tab.press(key) }
  expect forecast(probe.tab) == "80, 18.7 s, 230" and probe.tab.is_disabled("Undo")
  probe.tab.press("n")
  expect selected(probe.tab) == "Iris"
}
