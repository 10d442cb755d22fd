// Opening the page without a GPU, and reading its words.
import test_tabs { BrowserTab, css, open_blank_tab, open_tab, wait }

// Long enough for a forecast to be worked out, on a test's clock.
pub fn settle() { wait(200ms) }

// Without a GPU, Loom stands at the start of beat 40 as if it were paused. Its forecast is on show.
pub fn open_still_page() -> BrowserTab {
  tab = open_tab("/")
  settle()
  tab
}

// The page on a touch screen, where Loom stands still too.
pub fn open_touch_screen(width: Int, height: Int) -> BrowserTab {
  tab = open_blank_tab()
  tab.add_touch_screen()
  tab.resize(width, height)
  tab.visit("/")
  tab
}

pub fn figures(tab: BrowserTab) -> List<Text> { tab.texts(css(".figure")) }

pub fn differences(tab: BrowserTab) -> List<Text> { tab.texts(css(".difference")) }

// What the forecast says while it has no figures.
pub fn notice(tab: BrowserTab) -> Text { tab.texts(css(".forecast [role=status]")).join("") }

// Waits for the forecast that's due, and gives it as in "771 (−148), 3.8 s (same), 179 (+137)".
pub fn forecast(tab: BrowserTab) -> Text {
  settle()
  gains = differences(tab).map(gain => if gain.is_empty() { "" } else { " ({gain.cut(' ').0})" })
  List.filled_by(3, index => figures(tab)[index] + gains[index]).join(", ")
}

// The tiles that are on a beam, that are waiting, and that have landed.
pub fn tally(tab: BrowserTab) -> List<Text> { tab.texts(css(".tally dd")) }

pub fn landed(tab: BrowserTab) -> Text { tally(tab)[2] }

// The name of the node that's selected.
pub fn selected(tab: BrowserTab) -> Text? { tab.texts(css(".inspector h2")).first() }

// When the selected node next meets each of the others, cameras first. That depends on where it is,
// and on the way that it goes.
pub fn next_contacts(tab: BrowserTab) -> List<Text> {
  List.filled_by(tab.count(css(".tracks .track")), row => {
    Text(tab.name_of(css(".tracks .track:nth-child({row + 1}) svg")).cut(',').0)
  })
}

// Whether the page is asking before it starts again.
pub fn is_asking(tab: BrowserTab) -> Bool { tab.is_visible("Keep my sky") }
