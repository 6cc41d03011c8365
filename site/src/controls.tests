import test_tabs { css, wait }
import ./playing { launch, open_menu, play, resume_cup, start, text_of, wait_for_cue }

with test_tabs

const warning = "Idle stands now cost energy"

test "the page warns of a third idle stand, and tells a screen reader of each that costs" {
  set_time_limit(120s)
  tab = start()
  expect text_of(tab, "#warning") == ""
  launch(tab)
  wait(3100ms)
  expect text_of(tab, "#cue") == "Stand" and text_of(tab, "#warning") == warning
  expect text_of(tab, "#warned") == warning

  // The first two ripples end just as the third stand is made.
  tab.press("space")
  wait(500ms)
  expect text_of(tab, "#said") == "Wiped out The crowd's getting bored"
  wait(1200ms)
  expect text_of(tab, "#said") == ""
  tab.press("space")
  wait(200ms)
  expect text_of(tab, "#said") == "Launched! The crowd's getting bored"
  wait(5s)
  expect text_of(tab, "#warning") == "" and text_of(tab, "#warned") == ""
}

test "a row outlasts a pause, but not its match" {
  set_time_limit(120s)
  tab = start()
  launch(tab)
  wait(1s)
  tab.click("Pause")
  wait(6s)
  tab.click("Resume")
  wait(200ms)
  expect text_of(tab, "#warning") == warning

  tab.click("Pause")
  tab.click("Start over")
  tab.press("space")
  wait(1s)
  expect text_of(tab, "#warning") == "" and text_of(tab, "#said") == ""
}

test "the warning fits under the cue, and doesn't move the button" {
  set_time_limit(240s)
  (width, height) = each((320, 568), (480, 620), (568, 320), (721, 480), (1280, 800))
  tab = start()
  tab.resize(width, height)
  tab.press("space")
  wait(1400ms)
  before = tab.bounding_box(css("#stand"))
  tab.press("space")
  wait(200ms)
  expect text_of(tab, "#warning") == warning
  button = tab.bounding_box(css("#stand"))
  expect (button.x, button.y, button.width, button.height)
    == (before.x, before.y, before.width, before.height)

  (cue, words) = (tab.bounding_box(css("#cue")), tab.bounding_box(css("#warning")))
  expect button.y <= cue.y and cue.y + cue.height <= words.y + 0.1
  expect words.y + words.height <= button.y + button.height and words.width + 16.0 <= button.width
}

test "the rules and the pause both say what bores the crowd" {
  set_time_limit(120s)
  tab = open_menu()
  tab.click("How to play")
  expect tab.has_text(css("dialog"), "the third in a row, and each after it, bores the crowd")
  tab.click("Got it")
  tab.click("Kick off")
  tab.click("Pause")
  expect tab.has_text(css("dialog"), "the third in a row, and each after it, bores the crowd")
}

test "the button goes dull and says it's too late when a wave meets another by the fans" {
  set_time_limit(120s)
  tab = start("Harbor Park")
  wait(33600ms)
  launch(tab)
  wait_for_cue(tab, "Too late")
  expect tab.count(css("#stand.tone-waiting")) == 1

  // The wave finished its lap as they met, and no praise follows that caption.
  tab.press("space")
  wait(100ms)
  expect text_of(tab, "#cue") == "Resting…" and text_of(tab, "#said") == "+1 lap"
}

const three_wins = `{"won":12},{"won":11},{"won":18}`

test "the fourth tie has no coach, but keeps its captions and its warning" {
  set_time_limit(120s)
  tab = resume_cup(three_wins)
  expect tab.has_text(css("#no-coach"), "there are no tips")
  play(tab, [], 113)
  tab.set_frame_rate(40)
  for _ in 114..=135 {
    wait(25ms)
    expect text_of(tab, "#stand.tone-plain #cue") == "Stand" and text_of(tab, ".tip") == ""
  }

  tab.reload()
  play(tab, [120], 124)
  expect text_of(tab, "#said") == "Launched!"
    and text_of(tab, "#stand.tone-waiting #cue") == "Resting…"
  wait(2s)
  tab.press("space")
  wait(200ms)
  expect text_of(tab, "#warning") == warning

  tab.reload()
  tab.click("Single match")
  tab.click("The Cauldron")
  play(tab, [], 114)
  expect text_of(tab, "#cue") == "Launch →" and tab.has_text(css(".tip"), "Wait for the drummers")
}

test "the third tie still has its coach" {
  set_time_limit(120s)
  tab = resume_cup(`{"won":12},{"won":11}`)
  expect tab.count(css("#no-coach")) == 0
  play(tab, [0], 56)
  expect text_of(tab, "#cue") == "Launch →" and text_of(tab, ".tip") != ""
}
