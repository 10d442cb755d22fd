import test_tabs { BrowserTab, css, open_tab, wait }
import ../probe { Probe, polar }

with test_tabs

const no_figures: List<Text> = ["", "", ""]

fn figures(tab: BrowserTab) -> List<Text> { tab.texts(css(".figure")) }

fn notice(tab: BrowserTab) -> Text { tab.texts(css(".forecast [role=status]")).join("") }

// Long enough for a forecast to be worked out, on a test's clock.
fn settle() { wait(200ms) }

// Without a GPU the world stands at the start of beat 40, as if it were paused.
fn fresh_loom() -> BrowserTab {
  tab = open_tab("/")
  settle()
  tab
}

test "the page opens with a forecast, and each constellation has its own" {
  set_time_limit(2m)
  tab = open_tab("/")
  expect figures(tab) == no_figures and notice(tab) == "Working it out…"
  settle()
  expect figures(tab) == ["771", "3.8 s", "179"] and notice(tab) == ""

  for (button, expected) in [
    ("Necklace", "932, 2.0 s, 10"),
    ("Ferries", "254, 8.2 s, 385"),
    ("Bare", "80, 18.7 s, 230"),
  ] {
    tab.click(button)
    expect figures(tab) == no_figures and notice(tab) == "Working it out…"
    settle()
    expect figures(tab).join(", ") == expected
  }
}

test "every kind of change takes the figures off show at once, and brings new ones" {
  set_time_limit(2m)
  tab = fresh_loom()
  tab.click("Tern")
  for key in ["up", "down", "left", "right", "r", "delete", "l", "b"] {
    before = figures(tab)
    tab.press(key)
    expect figures(tab) == no_figures
    settle()
    expect figures(tab) != no_figures and figures(tab) != before
  }
}

test "what leaves the sky as it was makes no new forecast" {
  set_time_limit(2m)
  tab = fresh_loom()

  // Harbor is selected at first, and can't be raised or reversed.
  for key in ["up", "r", "p", "p", "f", "n", "t", "shift+t"] {
    tab.press(key)
    expect figures(tab) == ["771", "3.8 s", "179"]
  }
}

test "a forecast that's overtaken never shows" {
  set_time_limit(2m)
  tab = fresh_loom()
  tab.click("Retire")

  // The worker is about to start, or has started.
  wait(each(50ms, 105ms))
  tab.click("Loom")
  always(() => figures(tab)[0] != "0", () => wait(1s))
  expect figures(tab) == ["771", "3.8 s", "179"]
}

test "there are no figures during a drag, and the sky keeps moving" {
  set_time_limit(2m)
  var probe = Probe()
  probe.skip(2)
  expect figures(probe.tab) == ["771", "3.8 s", "179"]

  // A drag that starts on the bare ground holds nothing.
  probe.drag(polar(0.5, 0.0), polar(0.5, 180.0))
  probe.skip(1)
  probe.tab.pointer_up()
  expect figures(probe.tab) == ["771", "3.8 s", "179"]

  probe.drag(probe.place(8), polar(2.05, 180.0))
  landed = probe.tab.texts(css(".tally dd"))[2]
  wait(1s)
  expect figures(probe.tab) == no_figures and notice(probe.tab) == "Waits until you let go"
  expect probe.tab.texts(css(".tally dd"))[2] != landed
  probe.tab.pointer_up()
  expect figures(probe.tab) == no_figures and notice(probe.tab) == "Working it out…"
  settle()
  expect figures(probe.tab) != no_figures
}

// At four frames a second, a fast one is 1.875 beats, so a day ends in the middle of a frame.
test "a forecast stands until its day ends, and then the next is made" {
  set_time_limit(5m)
  probe = Probe()
  probe.tab.click("Fast")
  probe.tab.set_frame_rate(4)
  settle()
  wait(49s)
  expect figures(probe.tab) == ["771", "3.8 s", "179"]
  wait(2s)
  expect figures(probe.tab) == ["780", "3.7 s", "165"]
}
