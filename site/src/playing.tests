// Helpers for the page tests.
import test_tabs { BrowserTab, becomes_true, css, open_blank_tab, wait }

// A small window and few frames make a whole match quick to play.
pub fn open_menu() -> BrowserTab {
  tab = open_blank_tab()
  tab.resize(800, 500)
  tab.set_frame_rate(10)
  tab.visit("/")
  tab
}

pub fn start(venue: Str = "Puddle Lane") -> BrowserTab {
  tab = open_menu()
  tab.click(venue)
  tab.click("Kick off")
  tab
}

pub fn text_of(tab: BrowserTab, selector: Str) -> Text { tab.texts(css(selector)).join("|") }

pub fn wait_for_cue(tab: BrowserTab, cue: Str) {
  expect becomes_true(20s, () => text_of(tab, "#cue") == cue)
}

pub fn launch(tab: BrowserTab) {
  tab.press("space")
  wait(1400ms)
  tab.press("space")
}

pub fn start_cup(number: Str) -> BrowserTab {
  tab = open_menu()
  tab.click("The Cup")
  tab.type("Cup number", number)
  tab.click("Start the cup")
  tab
}

// Opens a saved run at cup 1 that has these outcomes, which are in JSON.
pub fn resume_cup(outcomes: Str, totals: Str = "") -> BrowserTab {
  tab = open_menu()
  run = `{"cup":1,"outcomes":[` + outcomes + "]}"
  tab.store(
    :unsent,
    "cup",
    `{"run":` + run + `,"kickoffs":9,"is_under_way":false,"best_totals":[` + totals + "]}",
  )
  tab.reload()
  tab
}

pub fn results(tab: BrowserTab) -> List<Text> { tab.texts(css(".results strong")) }

// Kicks off, and presses on just these ticks. Each tick gets a frame of its own.
pub fn play(tab: BrowserTab, presses: [Int], until: Int) {
  tab.set_frame_rate(40)
  tab.click("Kick off")
  var now = 0
  for tick in presses {
    wait(25ms * (tick - now))
    tab.press("space")
    now = tick
  }

  wait(25ms * (until - now))
  tab.set_frame_rate(10)
}
