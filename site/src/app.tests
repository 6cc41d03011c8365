import test_tabs { css, wait }
import ./playing { launch, start, text_of, wait_for_cue }

with test_tabs

test "the button and the tips talk a newcomer through a first lap" {
  set_time_limit(120s)
  tab = start()
  expect text_of(tab, "#cue") == "Stand" and tab.has_text(css(".tip"), "Stand once")
  tab.click("Stand")
  wait_for_cue(tab, "Resting…")
  wait_for_cue(tab, "Launch →")
  tab.click("Stand")
  wait(3s)
  expect tab.has_text(css(".tip"), "It's away!")
  wait_for_cue(tab, "Wait for it…")
  expect text_of(tab, "#laps") == "0"
  wait_for_cue(tab, "Feed it!")
  wait(1s)
  expect text_of(tab, ".laps p") == "1lap" and text_of(tab, "#next-star") == "Next star at 3"
  expect tab.has_text(css(".tip"), "room for another wave")
}

test "the first match goes as README.md shows it" {
  set_time_limit(240s)
  tab = playing.open_menu()
  tab.press("enter")
  wait(500ms)
  tab.press("space")
  wait_for_cue(tab, "Launch →")
  wait(300ms)
  tab.press("space")
  wait(200ms)
  expect text_of(tab, "#said") == "Launched!"
  for (time, laps) in [(7s, "0"), (2s, "1"), (6s, "1"), (2s, "2")] {
    wait(time)
    expect text_of(tab, "#laps") == laps
  }

  wait(72s)
  expect text_of(tab, "dialog h2") == "Full time at Puddle Lane"
  expect text_of(tab, "#result") == "2 laps"
}

test "Space, Enter and a tap on the crowd all work as the button" {
  set_time_limit(120s)
  tab = start()
  match each(0..3) {
    0 => tab.press("space")
    1 => tab.press_in("Stand", "enter")
    else => tab.click(css("#close-up"))
  }

  wait(300ms)
  expect text_of(tab, "#cue") == "Resting…"
}

test "a long press is one press, by key or by pointer" {
  set_time_limit(120s)
  tab = start()
  if each(true, false) {
    tab.key_down("space")
    wait(1300ms)
    tab.key_repeat("space")
    tab.key_up("space")
  } else {
    tab.point_at("Stand", 100.0, 20.0)
    tab.pointer_down()
    wait(1300ms)
    tab.pointer_up()
  }

  wait(200ms)
  expect text_of(tab, "#cue") == "Launch →"
}

test "the page says what came of each press, and how a wave was lost" {
  set_time_limit(120s)
  tab = start("Tunnel Road")
  launch(tab)
  wait(200ms)
  expect text_of(tab, "#said") == "Launched!"
  tab.press("space")
  wait(200ms)
  expect text_of(tab, "#said") == "Still resting!"
  wait(2s)
  expect text_of(tab, "#said") == "Wiped out"
  wait(7300ms)
  expect text_of(tab, "#said") == "Lost at the tunnel" and text_of(tab, "#laps") == "0"
}

test "in the Cauldron, a press on the drummers' beat launches a wave" {
  set_time_limit(120s)
  tab = start("The Cauldron")
  expect tab.has_text(css(".tip"), "Wait for the drummers")
  wait_for_cue(tab, "Launch →")

  // The first beat is on the stroke of 3′, and the cue comes ahead of it.
  expect text_of(tab, "#clock") == "2′"
  tab.press("space")
  wait(9s)
  expect text_of(tab, "#laps") == "1"
}

test "a right click isn't a press" {
  set_time_limit(120s)
  tab = start()
  tab.right_click("Stand")
  tab.right_click(css("#overview"))
  wait(300ms)
  expect text_of(tab, "#cue") == "Stand"
}

test "the timeline shows what's coming" {
  set_time_limit(120s)
  tab = start()
  expect tab.attribute(css(".snack"), "aria-label") == "Pies from 45′ to 60′"
  (bar, goal) =
    (tab.bounding_box(css(".timeline")), tab.bounding_box(test_tabs.role(:img, "Goal at 38′")))
  expect ((goal.x + goal.width / 2.0 - bar.x) / bar.width).is_near(38.0 / 90.0, 0.005)
}

test "the timeline is read out in the order that it's drawn" {
  set_time_limit(120s)
  places = start("The Cauldron").bounding_boxes(css(".cheer")).map(box => box.x.to_int_clamped())
  expect places.size == 10 and places == places.sorted()
}

test "the menu and the match fit a phone" {
  set_time_limit(120s)
  tab = playing.open_menu()
  tab.resize(360, 740)
  expect not tab.overflows_horizontally(css("html"))
  tab.click("Kick off")
  wait(200ms)
  button = tab.bounding_box("Stand")
  expect not tab.overflows_horizontally(css("html")) and button.y + button.height <= 740.0
  expect not tab.bounding_box(css(".laps")).overlaps(tab.bounding_box(css("#overview")))
}

test "muting is remembered, and Space is still the button afterward" {
  set_time_limit(120s)
  tab = start()
  expect tab.attribute("Sound", "aria-pressed") == "true"
  tab.click("Sound")
  tab.press("space")
  wait(300ms)
  expect text_of(tab, "#cue") == "Resting…"
  tab.reload()
  expect tab.attribute("Sound", "aria-pressed") == "false"
}

test "nothing that a person clicks or types breaks the page" {
  set_time_limit(240s)
  playing.open_menu().run_random_steps(40)
}
