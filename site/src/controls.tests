import test_tabs { css, wait }
import ./playing { launch, open_menu, play, resume_cup, start, text_of, wait_for_cue }

with test_tabs

const warning = "Idle stands now cost energy"

test "the page warns of a third idle stand, and tells a screen reader of each that costs" {
  set_time_limit(120s)
  tab = start()
  expect text_of(tab, "#warning") == ""
  launch(tab)
  wait(3100ms)
  expect text_of(tab, "#cue") == "Stand" and text_of(tab, "#warning") == warning
  expect text_of(tab, "#warned") == warning

  // The first two ripples end just as the third stand is made.
  tab.press("space")
  wait(500ms)
  expect text_of(tab, "#said") == "Wiped out The crowd's getting bored"
  wait(1200ms)
  expect text_of(tab, "#said") == ""
  tab.press("space")
  wait(200ms)
  expect text_of(tab, "#said") == "Launched! The crowd's getting bored"
  wait(5s)
  expect text_of(tab, "#warning") == "" and text_of(tab, "#warned") == ""
}

test "a row outlasts a pause, but not its match" {
  set_time_limit(120s)
  tab = start()
  launch(tab)
  wait(1s)
  tab.click("Pause")
  wait(6s)
  tab.click("Resume")
  wait(200ms)
  expect text_of(tab, "#warning") == warning

  tab.click("Pause")
  tab.click("Start over")
  tab.press("space")
  wait(1s)
  expect text_of(tab, "#warning") == "" and text_of(tab, "#said") == ""
}

test "the warning fits under the cue, and doesn't move the button" {
  set_time_limit(240s)
  (width, height) = each((320, 568), (480, 620), (568, 320), (721, 480), (1280, 800))
  tab = start()
  tab.resize(width, height)
  tab.press("space")
  wait(1400ms)
  before = tab.bounding_box(css("#stand"))
  tab.press("space")
  wait(200ms)
  expect text_of(tab, "#warning") == warning
  button = tab.bounding_box(css("#stand"))
  expect (button.x, button.y, button.width, button.height)
    == (before.x, before.y, before.width, before.height)

  (cue, words) = (tab.bounding_box(css("#cue")), tab.bounding_box(css("#warning")))
  expect button.y <= cue.y and cue.y + cue.height <= words.y + 0.1
  expect words.y + words.height <= button.y + button.height and words.width + 16.0 <= button.width
}

test "the rules and the pause both say what bores the crowd" {
  set_time_limit(120s)
  tab = open_menu()
  tab.click("How to play")
  expect tab.has_text(css("dialog"), "the third in a row, and each after it, bores the crowd")
  tab.click("Got it")
  tab.click("Kick off")
  tab.click("Pause")
  expect tab.has_text(css("dialog"), "the third in a row, and each after it, bores the crowd")
}

test "the button goes dull and says it's too late when a wave meets another by the fans" {
  set_time_limit(120s)
  tab = start("Harbor Park")
  wait(33600ms)
  launch(tab)
  wait_for_cue(tab, "Too late")
  expect tab.count(css("#stand.tone-waiting")) == 1

  // The wave finished its lap as they met, and no praise follows that caption.
  tab.press("space")
  wait(100ms)
  expect text_of(tab, "#cue") == "Resting…" and text_of(tab, "#said") == "+1 lap"
}

test "the button says it's too late when two ripples face each other across the tunnel" {
  set_time_limit(240s)
  tab = open_menu()
  tab.click("Tunnel Road")
  play(tab, [], 2366)
  expect text_of(tab, "#stand.tone-waiting #cue") == "Too late"
  tab.press("space")
  wait(100ms)
  expect text_of(tab, "#cue") == "Resting…" and text_of(tab, "#said") == ""
}

test "the page warns against a launch that would meet the wave, though the button offers it" {
  set_time_limit(240s)
  tab = open_menu()
  tab.click("Harbor Park")
  play(tab, [1264, 1546], 1600)
  expect text_of(tab, "#cue") == "← Launch"
  expect text_of(tab, ".tip") == "Keep feeding. A launch would meet your wave head-on."
}

test "a second after the last beat, the page has stopped asking for one" {
  set_time_limit(240s)
  tab = open_menu()
  tab.click("The Cauldron")

  // The ripples from these presses keep changing the tip, which holds up a new one on the page.
  play(tab, [2787, 2944], 2960)
  expect text_of(tab, "#clock") == "74′"
  expect not tab.has_text(css(".tip"), "Wait for the drummers")
  wait(6s)
  expect tab.has_text(css(".tip"), "The drummers have finished")
}

test "a new tip that's settling doesn't start its wait again when the old one goes bad" {
  set_time_limit(240s)
  tab = open_menu()
  tab.click("The Cauldron")

  // The new tip comes at 2917, and the old one goes bad at 2921, after the last beat.
  play(tab, [2860, 2905], 2931)
  expect tab.has_text(css(".tip"), "Wait for the drummers")
  tab.set_frame_rate(40)
  wait(100ms)
  expect tab.has_text(css(".tip"), "It's away!")
}

const three_wins = `{"won":12},{"won":11},{"won":18}`

test "the fourth tie has no coach, but keeps its captions and its warning" {
  set_time_limit(120s)
  tab = resume_cup(three_wins)
  expect tab.has_text(css("#no-coach"), "there are no tips")
  play(tab, [], 113)
  tab.set_frame_rate(40)
  for _ in 114..=135 {
    wait(25ms)
    expect text_of(tab, "#stand.tone-plain #cue") == "Stand" and text_of(tab, ".tip") == ""
  }

  tab.reload()
  play(tab, [120], 124)
  expect text_of(tab, "#said") == "Launched!"
    and text_of(tab, "#stand.tone-waiting #cue") == "Resting…"
  wait(2s)
  tab.press("space")
  wait(200ms)
  expect text_of(tab, "#warning") == warning

  tab.reload()
  tab.click("Single match")
  tab.click("The Cauldron")
  play(tab, [], 114)
  expect text_of(tab, "#cue") == "Launch →" and tab.has_text(css(".tip"), "Wait for the drummers")
}

test "the third tie still has its coach" {
  set_time_limit(120s)
  tab = resume_cup(`{"won":12},{"won":11}`)
  expect tab.count(css("#no-coach")) == 0
  play(tab, [0], 56)
  expect text_of(tab, "#cue") == "Launch →" and text_of(tab, ".tip") != ""
}

test "a key, a click or a tap that's just too early is kept, and the button rests until the stand" {
  set_time_limit(120s)
  tab = test_tabs.open_blank_tab()
  tab.add_touch_screen()
  tab.visit("/")
  play(tab, [0], 37)
  tab.set_frame_rate(40)
  match each(0..4) {
    0 => tab.press("space")
    1 => tab.press_in("Stand", "enter")
    2 => tab.click("Stand")
    else => tab.tap(css("#close-up"))
  }

  for now in 38..=85 {
    wait(25ms)
    expect text_of(tab, "#cue") == "Resting…"
    expect text_of(tab, "#said") == if now > 43 { "Launched!" } else { "" }
  }

  wait(25ms)
  expect text_of(tab, "#cue") != "Resting…"
}

test "a kept press waits through a pause, but isn't carried into another match" {
  set_time_limit(120s)
  tab = open_menu()
  play(tab, [0, 38], 40)
  tab.click("Pause")
  wait(2s)
  expect text_of(tab, "#said") == ""
  tab.set_frame_rate(40)
  way_out = each("Resume", "Start over", "Leave")
  tab.click(way_out)
  if way_out == "Leave" { tab.click("Kick off") }

  for now in 41..=90 {
    wait(25ms)
    if way_out == "Resume" {
      expect text_of(tab, "#said") == if now > 43 { "Launched!" } else { "" }
    } else {
      expect text_of(tab, "#cue") == "Stand"
    }
  }
}

test "a press is kept in the fifth tie, which has no coach" {
  set_time_limit(240s)
  tab = resume_cup(three_wins + `,{"won":14}`)
  play(tab, [0, 40], 40)
  tab.set_frame_rate(40)
  for now in 41..=44 {
    wait(25ms)
    expect text_of(tab, "#cue") == "Resting…"
    expect text_of(tab, "#said") == if now > 43 { "Launched!" } else { "" }
  }

  tab.set_frame_rate(10)
  wait(90s)
  expect text_of(tab, "dialog h2") == "Tie lost at Glacier Bowl"
  expect text_of(tab, "#clock") == "90′" and text_of(tab, "#result") == "1 lap"
}

test "the rules say that a press can be kept" {
  set_time_limit(120s)
  tab = open_menu()
  tab.click("How to play")
  expect tab.has_text(css("dialog"), "If you press just before “Resting…” ends, the press is kept")
}
