import test_tabs { BrowserTab, becomes_true, css, role, wait }
import ./playing { launch, open_menu, start, start_cup, text_of }

with test_tabs

test "a match ends after 90 seconds, and its laps are kept as a best" {
  set_time_limit(240s)
  tab = start()
  launch(tab)
  wait(40s)
  expect text_of(tab, "#clock") == "41′" and text_of(tab, "#goals") == "Home 1–0 Away"
  wait(48s)
  expect not tab.is_visible("Play again")
  wait(1s)

  // Unfed, the wave had the energy for two laps.
  expect text_of(tab, "#result") == "2 laps"
  expect text_of(tab, "#verdict") == "That's your best here! 1 more would earn the next star."
  wait(1s)
  tab.press("space")
  tab.click("Next stadium")
  expect tab.attribute("Harbor Park", "aria-pressed") == "true"
  tab.reload()
  expect tab.texts(css(".venue small", text: "2 laps")).size == 1
  expect text_of(tab, "#best-puddle_lane") == "2 laps"
}

test "the last stadium's result offers no next one" {
  set_time_limit(240s)
  tab = start("Glacier Bowl")
  wait(91s)
  expect tab.texts(css("dialog button")) == ["Stadiums", "Play again"]
}

test "a worse match leaves the best alone, and playing again starts afresh" {
  set_time_limit(240s)
  tab = start("Tunnel Road")
  tab.store(:unsent, "bests", `{"best_laps":{"tunnel_road":12}}`)
  wait(91s)
  expect text_of(tab, "#result") == "0 laps"
  tab.click("Play again")
  expect text_of(tab, "#clock") == "0′" and text_of(tab, "#goals") == "Home 0–0 Away"
  tab.click("Pause")
  tab.click("Leave")
  expect text_of(tab, "#best-tunnel_road") == "12 laps"
  expect tab.count(css(".venue .won")) == 2
}

test "the clock stops for a pause, however it's asked for" {
  set_time_limit(120s)
  tab = start()
  wait(2500ms)
  match each(0..3) {
    0 => tab.click("Pause")
    1 => tab.press("escape")
    else => {
      tab.hide()
      tab.show()
    }
  }

  wait(3s)
  expect tab.is_visible(role(:dialog, "Paused")) and text_of(tab, "#clock") == "2′"
  tab.click("Resume")
  wait(1s)
  expect text_of(tab, "#clock") == "3′" and text_of(tab, "#cue") == "Stand"
}

test "P pauses the match, but Ctrl+P is left to the browser" {
  set_time_limit(120s)
  tab = start()
  wait(2500ms)
  tab.press("ctrl+p")
  expect tab.count(role(:dialog)) == 0
  tab.press("p")
  wait(3s)
  expect tab.is_visible(role(:dialog, "Paused")) and text_of(tab, "#clock") == "2′"
}

test "the demonstration's laps aren't the player's, and nor is a tap in the menu" {
  set_time_limit(120s)
  tab = open_menu()
  wait(8s)
  tab.click(css("#close-up"))
  tab.click("Kick off")
  wait(300ms)
  expect text_of(tab, "#laps") == "0" and text_of(tab, "#cue") == "Stand"
  expect tab.stored(:unsent, "bests") is none
}

test "a demonstration that runs to full time sets no record" {
  set_time_limit(240s)
  tab = open_menu()
  wait(90s)
  expect tab.is_visible("Kick off") and tab.stored(:unsent, "bests") is none
}

test "a match that's given up sets no record, and its laps don't carry over" {
  set_time_limit(120s)
  tab = start()
  launch(tab)
  wait(11s)
  expect text_of(tab, "#laps") == "1"
  tab.click("Pause")
  if each(true, false) {
    tab.click("Start over")
  } else {
    tab.click("Leave")
    tab.click("Kick off")
  }

  wait(300ms)
  expect text_of(tab, "#laps") == "0" and tab.stored(:unsent, "bests") is none
}

test "a press that hasn't reached the fans yet isn't carried into the next match" {
  set_time_limit(120s)
  tab = start()
  tab.press("space")
  tab.press("escape")
  tab.click("Start over")
  wait(300ms)
  expect text_of(tab, "#cue") == "Stand"
}

test "the rules can be read from the menu, even if the saved records are damaged" {
  set_time_limit(120s)
  tab = open_menu()
  tab.store(:local, "records", "nonsense")
  tab.store(:unsent, "bests", "nonsense")
  tab.reload()
  tab.click("How to play")
  expect tab.texts(css(".moves dt")) == ["Launch", "Feed", "Rescue"]
  tab.click("Got it")
  expect tab.count(role(:dialog)) == 0 and tab.count(css(".venue")) == 5
}

test "holding Escape down leaves the match paused" {
  set_time_limit(120s)
  tab = start()
  tab.key_down("escape")
  wait(500ms)
  tab.key_repeat("escape")
  tab.key_up("escape")
  wait(2s)
  expect tab.is_visible(role(:dialog, "Paused")) and text_of(tab, "#clock") == "0′"
}

test "a key that's held down does nothing after it first goes down" {
  set_time_limit(240s)
  key = each("escape", "p", "space", "enter")
  tab = start()
  when_paused = each("never", "before", "after")
  if when_paused == "before" { tab.click("Pause") }
  tab.key_down(key)
  wait(200ms)
  if when_paused == "after" and tab.count(role(:dialog)) == 0 { tab.click("Pause") }

  dialogs = tab.count(role(:dialog))
  for _ in 0..3 {
    tab.key_repeat(key)
    wait(200ms)
    expect tab.count(role(:dialog)) == dialogs and text_of(tab, "#said") == ""
  }

  // Space works a button as it comes up, but only the button that it went down on.
  tab.key_up(key)
  wait(200ms)
  expect tab.count(role(:dialog))
    == if key == "space" and when_paused == "before" { 0 } else { dialogs }
}

test "a last try at the button doesn't dismiss the result" {
  set_time_limit(240s)
  tab = start()
  tab.resize(360, 640)
  wait(89s)
  expect becomes_true(2s, () => tab.count(css("#result")) == 1)
  wait(200ms)

  // The result covers the crowd, so a tap can land on any of its buttons.
  result = tab.bounding_box(css("dialog"))
  for button in tab.bounding_boxes(css("dialog button")) {
    (x, y) = (button.x + button.width / 2.0, button.y + button.height / 2.0)
    tab.point_at(css("dialog"), x - result.x, y - result.y)
    tab.pointer_down()
    tab.pointer_up()
    expect text_of(tab, "#result") == "0 laps"
  }

  for key in ["space", "enter"] {
    tab.press(key)
    expect text_of(tab, "#result") == "0 laps"
  }

  wait(1s)
  tab.click("Play again")
  expect text_of(tab, "#clock") == "0′"
}

// Plays a single match or a tie with no presses, and stops as its result comes up.
fn reach_whistle(is_tie: Bool) -> BrowserTab {
  tab = if is_tie { start_cup("1") } else { open_menu() }
  tab.click("Kick off")
  wait(89s)
  expect becomes_true(2s, () => tab.count(css("#result")) == 1)
  tab
}

fn is_showing_result(tab: BrowserTab) -> Bool { tab.is_visible(css("#result")) }

test "Escape just after the whistle leaves the result up, even if it's held, until a fresh press" {
  set_time_limit(240s)
  tab = reach_whistle(each(false, true))
  wait(100ms)
  tab.press("escape")
  wait(200ms)
  tab.key_down("escape")
  for _ in 0..20 {
    wait(100ms)
    tab.key_repeat("escape")
  }

  tab.key_up("escape")
  expect is_showing_result(tab) and not tab.is_visible("Kick off")
  tab.press("escape")
  expect not is_showing_result(tab) and tab.is_visible("Kick off")
}

test "no key dismisses a result while its buttons are off, wherever a last tap has left the focus" {
  set_time_limit(240s)
  tab = reach_whistle(each(false, true))
  if each(none, some("dialog .primary"), some(".scoreboard")) is some(tapped) {
    (spot, result) = (tab.bounding_box(css(tapped)), tab.bounding_box(css("dialog")))
    tab.point_at(css("dialog"), spot.x + 10.0 - result.x, spot.y + 10.0 - result.y)
    tab.pointer_down()
    tab.pointer_up()
  }

  // A browser closes a dialog by itself if its Escape is refused too often.
  for key in ["escape", "space", "enter", "p", "tab"] {
    for _ in 0..4 {
      tab.press(key)
      wait(20ms)
      expect is_showing_result(tab) and tab.is_disabled(css("dialog .primary"))
    }
  }

  // This doesn't begin to repeat until the buttons are on.
  tab.key_down("escape")
  wait(500ms)
  for _ in 0..5 {
    wait(100ms)
    tab.key_repeat("escape")
    expect is_showing_result(tab)
  }

  tab.key_up("escape")
  expect tab.is_enabled(css("dialog .primary"))
  tab.press("escape")
  expect tab.is_visible("Kick off")
}
