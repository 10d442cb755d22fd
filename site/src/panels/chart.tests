import test_tabs { BrowserTab, css, open_blank_tab, open_tab, wait }
import ../builder
import ../day { Day }
import ../testing/probe { Probe }
import ../testing/tabs { open_still_page, settle }
import ../testing/worlds { fresh }

with test_tabs

const loom_bars: List<Size> = [50, 46, 48, 50, 46, 58, 63, 67, 53, 53, 47, 48, 51, 47, 44]

fn bar(index: Int) -> Text { css(".bars button:nth-child({index + 1})") }

fn reading(tab: BrowserTab) -> Text { tab.texts(css(".reading")).join("") }

// Whether these bars are as tall as their numbers, on a scale where `tallest` fills the chart.
fn is_to_scale(tab: BrowserTab, kind: Str, numbers: [Size], tallest: Int) -> Bool {
  (boxes, chart) = (tab.bounding_boxes(css(".bars .{kind}")), tab.bounding_box(css(".bars")))
  List
    .filled_by(15, k => boxes[k].height - chart.height * F64(numbers[k]) / F64(tallest))
    .all(error => error.abs() < 0.1)
}

test "a bar's number can be had by screen reader, pointer, keyboard and touch" {
  set_time_limit(2m)
  tab = open_blank_tab()
  tab.add_touch_screen()
  tab.visit("/")
  settle()
  for index, tiles in loom_bars {
    expect tab.name_of(bar(index)) == "{index * 10}–{index * 10 + 10} s: {tiles} tiles"
  }

  tab.hover(bar(7))
  expect reading(tab) == "70–80 s: 67 tiles"
  tab.hover("Pause")
  expect reading(tab) == "Landings per 10 s. The line is now."
  tab.focus(bar(14))
  expect reading(tab) == "140–150 s: 44 tiles"
  for (index, words) in [
    (0, "0–10 s: 50 tiles"), (0, "0–10 s: 50 tiles"), (5, "50–60 s: 58 tiles"),
  ] {
    tab.tap(bar(index))
    expect reading(tab) == words
  }
}

test "after a change, the unchanged world's bars are drawn on the same scale" {
  set_time_limit(2m)
  tab = open_still_page()
  expect tab.count(css(".unchanged")) == 0 and is_to_scale(tab, "coming", loom_bars, 67)

  // The tallest bar is a new one when a camera is launched, and an old one when it's retired.
  var world = fresh(:loom)
  camera = builder.add(edit world, :camera, 12_200, 0) else panic("there's no spare camera")
  enlarged = Day(world).bars
  tab.click("A camera")
  tab.press("l")
  expect tab.count(css(".bars")) == 0
  wait(3s)
  expect is_to_scale(tab, "coming", enlarged, 103) and is_to_scale(tab, "unchanged", loom_bars, 103)
  expect tab.name_of(bar(7)) == "70–80 s: 103 tiles, 67 without the change"

  builder.retire(edit world, camera)
  tab.press("delete")
  settle()
  expect is_to_scale(tab, "coming", Day(world).bars, 103)
  expect is_to_scale(tab, "unchanged", enlarged, 103)
}

test "a day in which nothing lands has fifteen empty bars" {
  set_time_limit(2m)
  tab = open_tab("/")
  tab.click("Retire")
  wait(3s)
  tab.press("l")
  settle()
  expect tab.name_of(bar(14)) == "140–150 s: 0 tiles, 0 without the change"
}

test "the mark moves with the present" {
  set_time_limit(2m)
  var probe = Probe()
  probe.speed_up()
  probe.skip(40)
  (mark, chart) = (probe.tab.bounding_box(css(".present")), probe.tab.bounding_box(css(".bars")))
  expect probe.twin.network.now == 70
  expect (mark.x + mark.width / 2.0 - chart.x - chart.width * 30.0 / 375.0).abs() < 0.1
  expect probe.tab.name_of(css(".bars [aria-current]")) == "10–20 s: 46 tiles"
}
