// Helpers for the page tests.
import test_tabs { BrowserTab, becomes_true, css, open_blank_tab, wait }

// A small window and few frames make a whole match quick to play.
pub fn open_menu() -> BrowserTab {
  tab = open_blank_tab()
  tab.resize(800, 500)
  tab.set_frame_rate(10)
  tab.visit("/")
  tab
}

pub fn start(venue: Str = "Puddle Lane") -> BrowserTab {
  tab = open_menu()
  tab.click(venue)
  tab.click("Kick off")
  tab
}

pub fn text_of(tab: BrowserTab, selector: Str) -> Text { tab.texts(css(selector)).join("|") }

pub fn wait_for_cue(tab: BrowserTab, cue: Str) {
  expect becomes_true(20s, () => text_of(tab, "#cue") == cue)
}

pub fn launch(tab: BrowserTab) {
  tab.press("space")
  wait(1400ms)
  tab.press("space")
}
