// How the page scrolls, and that its parts stay put and clear of each other.
import test_tabs { BrowserTab, becomes_true, css, open_blank_tab, open_tab, wait }
import vectors { vec2 }
import ./testing/probe { Probe }
import ./testing/tabs { figures, open_touch_screen, selected }
import ./testing/worlds { fresh }

with test_tabs

const page = css("main")

fn scrolled(tab: BrowserTab) -> F64 { -tab.bounding_box(page).y }

// Scrolls as far as the page allows toward having this part's top so far down the screen.
fn scroll_to(tab: BrowserTab, part: Str, y: F64) {
  tab.point_at(page, 4.0, scrolled(tab) + 4.0)
  tab.scroll_by(page, 0.0, tab.bounding_box(part).y - y)
}

// Taps a place on the screen, whatever is there.
fn tap_at(tab: BrowserTab, x: F64, y: F64) {
  tab.finger_down(page, x, scrolled(tab) + y)
  tab.finger_up()
}

fn places(tab: BrowserTab) -> List<test_tabs.BoundingBox> {
  tab.bounding_boxes(css(".controls button"))
}

// ## Jumping

test "the controls stay where they are when Retire is tapped" {
  set_time_limit(2m)
  tab = open_touch_screen(390, 844)
  tab.press("l")
  scroll_to(tab, "Retire", 672.0)
  (retire, before) = (tab.bounding_box("Retire"), places(tab))
  expect (retire.y - 672.0).abs() < 1.0
  tap_at(tab, retire.x + 20.0, retire.y + 20.0)
  expect not tab.is_visible("Retire") and places(tab) == before
}

test "two taps on one spot undo two changes, at the bottom of the page" {
  set_time_limit(2m)
  tab = open_touch_screen(390, 844)
  tab.press("b")
  wait(3s)
  tab.press("l")
  scroll_to(tab, "Undo", -2000.0)
  undo = tab.bounding_box("Undo")
  for _ in 0..2 {
    tap_at(tab, undo.x + 20.0, undo.y + 20.0)
    wait(1s)
    expect tab.bounding_box("Undo") == undo
  }

  expect figures(tab) == ["771", "3.8 s", "179"] and tab.is_disabled("Undo")
}

// Does something with the page scrolled as far as it goes, or with a part at the top of the screen.
fn check_steady(tab: BrowserTab, top: Str?, step: fn()) {
  scroll_to(tab, top else page, if top is none { -9000.0 } else { 0.0 })
  before = places(tab)
  step()
  wait(20ms)
  expect places(tab) == before
}

test "no key or tap moves the controls, wherever the page is scrolled to" {
  set_time_limit(5m)
  (width, height) = each((390, 844), (568, 320))
  top: Text? = each(none, css(".controls"), css(".inspector"))
  tab = open_touch_screen(width, height)
  for keys in ["l", "n", "n", "b", "delete", "n", "ctrl+z", "? escape"] {
    check_steady(tab, top, () => for key in keys.words() { tab.press(key) })
  }

  for button in ["Vesper", "Petrel", "Retire", "Undo", "Bare", "How it works"] {
    tab.press("l")
    check_steady(tab, top, () => {
      box = tab.bounding_box(button)
      if 0.0 <= box.y < F64(height) - 10.0 { tap_at(tab, box.x + 8.0, box.y + 8.0) }
      tab.press("escape")
    })
  }
}

// ## Swiping

const sky = css("#sky")

// Slides a finger from a place on the screen, and returns how far the page scrolled.
fn swipe(tab: BrowserTab, x: F64, y: F64, down: F64) -> F64 {
  before = scrolled(tab)
  tab.finger_down(page, x, before + y)
  tab.finger_move(page, x, before + y + down)
  tab.finger_up()
  scrolled(tab) - before
}

test "a swipe beside the planet scrolls a phone that's held sideways, and a drag doesn't" {
  set_time_limit(5m)
  (width, height) = each((844, 390), (667, 375), (900, 700))
  tab = open_touch_screen(width, height)
  (right, middle) = (F64(width) - 30.0, F64(height) / 2.0)
  for (x, down) in [(30.0, 100.0), (30.0, -100.0), (right, 100.0), (right, -100.0)] {
    scroll_to(tab, sky, 0.0)
    expect swipe(tab, x, middle, down) * down < 0.0
  }

  expect tab.is_disabled("Undo") and selected(tab) == "Harbor"
  while tab.bounding_box("Undo").y > F64(height) - 44.0 {
    expect swipe(tab, 30.0, middle, -150.0) > 0.0
  }

  while scrolled(tab) > 0.0 { expect swipe(tab, 30.0, middle, 150.0) < 0.0 }

  scroll_to(tab, sky, 0.0)
  expect tab.bounding_box(sky).height == F64(height)
  probe = Probe { tab, twin: fresh(:loom), sky_size: vec2(F64(width), F64(height)) }
  iris = probe.pixel(probe.place(0))
  expect swipe(tab, iris.x, iris.y, 60.0) == 0.0
  expect selected(tab) == "Iris" and not tab.is_disabled("Undo")
}

test "in a window of any shape, there's a place 44 pixels each way from which a swipe scrolls" {
  set_time_limit(3m)
  (width, height) = each((240, 240), (320, 340), (700, 680), (959, 959), (1400, 559))
  tab = open_touch_screen(width, height)
  (right, bottom) = (F64(width) - 46.0, F64(height) - 46.0)
  squares = [(right / 2.0, bottom / 2.0), (1.0, 1.0), (right, 1.0), (1.0, bottom), (right, bottom)]
  for top in [0.0, -25.0] {
    expect squares.any(((x, y)) => {
      [(x, y), (x + 44.0, y), (x, y + 44.0), (x + 44.0, y + 44.0)].all(((from_x, from_y)) => {
        scroll_to(tab, sky, top)
        swipe(tab, from_x, from_y, if from_y < 100.0 { 60.0 } else { -60.0 }) != 0.0
      })
    })
  }
}

// ## Advice

const advice = css(".advice")
const instructions = css(".controls p", showing: "Drag a satellite")
const words_and_buttons = css("h1, h2, p, dt, dd, button")

// All of it is within the window's width, and it lies on nothing but itself.
fn check_clear(tab: BrowserTab, part: Str) {
  box = tab.bounding_box(part)
  expect box.x + box.width <= tab.bounding_box(page).width and not tab.overflows_horizontally(part)
  expect tab.bounding_boxes(words_and_buttons).filter(other => other.overlaps(box)) == [box]
}

test "in a low window, the advice can be read, and the instructions come back when it goes" {
  set_time_limit(2m)
  tab = open_tab("/")
  for (width, height) in [(960, 560), (1280, 585), (1366, 600), (1920, 560)] {
    tab.resize(width, height)
    before = (tab.bounding_box(sky), places(tab))
    tab.press("delete")
    expect tab.is_visible("There's nowhere to land. Tap the planet to build a station.")
    check_clear(tab, advice)
    expect (tab.bounding_box(sky), places(tab)) == before

    tab.press("ctrl+z")
    expect not tab.has_text(page, "There's nowhere to land")
    check_clear(tab, instructions)
  }
}

// These are on both sides of each height at which the layout changes.
const windows = [
  (240, 400), (320, 568), (390, 500), (568, 320), (844, 390), (960, 559), (960, 560), (960, 639),
  (960, 640), (960, 719), (960, 720), (1280, 585),
]

fn check_in_all_windows(tab: BrowserTab, part: Str, words: Str) {
  expect tab.has_text(part, words)
  for (width, height) in windows {
    tab.resize(width, height)
    check_clear(tab, part)
  }
}

test "the instructions and each piece of advice can be read in any window, with a mouse or not" {
  set_time_limit(8m)
  tab = open_blank_tab()
  if each(false, true) { tab.add_touch_screen() }
  tab.add_gpu()
  tab.set_frame_rate(4)
  tab.visit("/")
  tab.set_gpu_drawing(false)
  for button in ["Pause", "Bare", "Fast"] { tab.click(button) }
  check_in_all_windows(tab, instructions, "Drag a satellite")

  tab.press("delete")
  check_in_all_windows(tab, advice, "There's nowhere to land.")

  // Iris is taken to where it won't meet Harbor for over a minute.
  for key in "ctrl+z n {"up ".repeat(13)} {"right ".repeat(22)}".words() { tab.press(key) }
  check_in_all_windows(tab, advice, "8 tiles have no route yet.")

  for key in "ctrl+z delete n delete p".words() { tab.press(key) }
  expect becomes_true(20s, () => tab.has_text(page, "Nothing is taking pictures."))
  check_in_all_windows(tab, advice, "Nothing is taking pictures.")
}

test "the advice is clear of the notice that there's no WebGPU" {
  set_time_limit(2m)
  tab = open_tab("/")
  tab.press("delete")
  check_in_all_windows(tab, advice, "There's nowhere to land.")
}
