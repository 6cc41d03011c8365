import test_tabs { BrowserTab, TabStorageArea, wait }
import ./playing { launch, open_menu, start, start_cup, text_of }

with test_tabs

// A killed browser can undo a save in any area but :unsent.
const fragile_areas: List<TabStorageArea> = [:local, :session, :device, :tab]

fn fragile_saves(tab: BrowserTab) -> List<Text?> {
  fragile_areas.flat_map(area => tab.stored_keys(area).map(key => tab.stored(area, key)))
}

test "no result is saved where a killed browser could lose it, in a single match or a tie" {
  set_time_limit(240s)
  is_tie = each(false, true)
  tab = if is_tie { start_cup("1") } else { open_menu() }
  tab.click("Kick off")
  launch(tab)
  wait(88s)
  before = fragile_saves(tab)
  expect text_of(tab, "#result") == ""
  wait(1s)
  expect text_of(tab, "#result") == "2 laps" and fragile_saves(tab) == before

  tab.reload()
  expect if is_tie {
    tab.is_visible("Lost on 2")
  } else {
    text_of(tab, "#best-puddle_lane") == "2 laps"
  }
}

test "bests that an earlier version saved are still there, until they're beaten" {
  set_time_limit(240s)
  tab = open_menu()
  tab.store(:local, "records", `{"best_laps":{"harbor_park":12,"puddle_lane":1}}`)
  tab.reload()
  expect text_of(tab, ".venue small") == "1 lap|12 laps|||"

  tab.click("Harbor Park")
  tab.click("Kick off")
  wait(91s)
  expect text_of(tab, "#result") == "0 laps"
  tab.click("Stadiums")
  expect text_of(tab, ".venue small") == "1 lap|12 laps|||"

  tab.click("Puddle Lane")
  tab.click("Kick off")
  launch(tab)
  wait(90s)
  expect text_of(tab, "#verdict").starts_with("That's your best here!")
  tab.reload()
  expect text_of(tab, ".venue small") == "2 laps|12 laps|||"
}

test "a worse match is measured against the best that an earlier version saved, and leaves it" {
  set_time_limit(240s)
  tab = open_menu()
  tab.store(:local, "records", `{"best_laps":{"puddle_lane":7}}`)
  tab.reload()
  tab.click("Kick off")
  launch(tab)
  wait(90s)
  expect text_of(tab, "#result") == "2 laps"
  expect text_of(tab, "#verdict") == "Your best here is 7. 1 more would earn the next star."
  tab.reload()
  expect text_of(tab, "#best-puddle_lane") == "7 laps"
}
