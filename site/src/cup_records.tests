import test_tabs { BrowserTab, css, role, wait }
import ./autopilot
import ./cups { Tie }
import ./helpers { loses_on_eight, wins_on_eleven }
import ./playing { launch, open_menu, play, results, resume_cup, start_cup, text_of }

with test_tabs

fn leave(tab: BrowserTab) {
  tab.click("Pause")
  tab.click("Leave")
}

test "a tie is played to 90′ and won, which outlasts a reload and sets no stadium's best" {
  set_time_limit(300s)
  tab = start_cup("1")
  tab.store(:local, "records", `{"best_laps":{"puddle_lane":4}}`)
  play(tab, wins_on_eleven, 3400)
  expect text_of(tab, "#target") == "Target 10 reached" and tab.count(css(".laps .stars")) == 0
  wait(5200ms)
  expect text_of(tab, "dialog h2") == "Tie won at Puddle Lane" and text_of(tab, "#clock") == "90′"
  expect results(tab) == ["Won on 11"]
    and text_of(tab, "#standing") == "You still have your replay."
  expect tab.is_disabled("Continue")

  tab.reload()
  expect results(tab) == ["Won on 11"]
    and text_of(tab, "#standing") == "You still have your replay."
  expect text_of(tab, "#next-tie") == "Tie 2 of 5: Harbor Park"
  tab.click("Single match")
  expect text_of(tab, "#best-puddle_lane") == "4 laps" and tab.count(css(".venue .won")) == 1
}

test "a tie that ends short is lost, and its replay is next" {
  set_time_limit(240s)
  tab = start_cup("1")
  tab.click("Kick off")
  launch(tab)
  expect text_of(tab, "#target") == "Target 10"
  wait(90s)
  expect text_of(tab, "dialog h2") == "Tie lost at Puddle Lane" and results(tab) == ["Lost on 2"]
  tab.click("Continue")
  expect text_of(tab, "#next-tie") == "Replay of tie 1 of 5: Puddle Lane" and results(tab).size == 1
}

test "reloading loses a tie, once, and so does closing the tab" {
  set_time_limit(240s)
  var tab = resume_cup(`{"won":11}`)
  tab.click("Kick off")
  wait(30s)
  if each(false, true) {
    tab.close()
    tab = open_menu()
  }

  for _ in 0..2 {
    tab.reload()
    expect results(tab) == ["Won on 11", "Lost by leaving"]
    expect text_of(tab, "#next-tie") == "Replay of tie 2 of 5: Harbor Park"
  }
}

test "a tie is lost even if its page was killed with no warning" {
  set_time_limit(120s)
  tab = start_cup("1")
  tab.click("Kick off")
  at_kickoff = tab.stored(:unsent, "cup") else panic("nothing was saved")
  leave(tab)
  tab.store(:unsent, "cup", at_kickoff)
  tab.reload()
  expect results(tab) == ["Lost by leaving"]
}

test "the pause says what leaving costs, and a second loss ends the run with no total" {
  set_time_limit(120s)
  tab = resume_cup(`{"won":11},"left",{"won":11}`)
  expect text_of(tab, "#standing") == "No replay left. Another loss ends the run."
  tab.click("Kick off")
  tab.click("Pause")
  expect tab.has_text(css("#stakes"), "Leaving or reloading loses this tie")
  expect tab.texts(css("dialog button")) == ["Leave", "Resume"]
  tab.click("Leave")
  expect results(tab) == ["Won on 11", "Lost by leaving", "Won on 11", "Lost by leaving"]
  expect text_of(tab, "#standing") == "No replay left. The run is over."
  expect not tab.is_visible("Kick off") and tab.count(css("#cups-won")) == 0
  tab.click("Choose a cup")
  expect tab.is_visible("Start the cup")
}

test "neither a single match nor the demonstration changes a run" {
  set_time_limit(300s)
  tab = resume_cup(`{"won":11}`)
  before = tab.stored(:unsent, "cup")
  wait(90s)
  tab.click("Single match")
  tab.click("Kick off")
  wait(91s)
  tab.click("Play again")
  leave(tab)
  expect tab.stored(:unsent, "cup") == before
}

test "cup 37 is the same after a reload, and in a fresh browser" {
  set_time_limit(120s)
  goals = Tie { cup: 37, venue: :puddle_lane }.stadium().cheers.map(it => "Goal at {it.tick / 40}′")
  for browser in ["one", "another"] {
    tab = test_tabs.open_tab("/", browser: browser)
    tab.click("The Cup")
    tab.type("Cup number", "37")
    tab.click("Start the cup")
    for _ in 0..2 {
      expect text_of(tab, "#next-target") == "Target: 11 laps"
      tab.click("Kick off")
      expect goals.all(goal => tab.is_visible(role(:img, goal)))
      tab.reload()
    }
  }
}

test "two tabs can't both play a tie, and one that's lost elsewhere stops at once" {
  set_time_limit(120s)
  tab = start_cup("1")
  other = open_menu()
  tab.click("Kick off")
  wait(1s)
  expect not other.is_visible("Kick off") and results(other).is_empty()
  if each(true, false) { other.click("Count it as lost") } else { other.reload() }
  wait(200ms)
  expect results(tab) == ["Lost by leaving"] and results(other) == ["Lost by leaving"]
  expect tab.count(css("#stand")) == 0
}

test "a tab that hasn't heard of a loss can't add a result for the same tie" {
  set_time_limit(240s)
  tab = start_cup("1")
  tab.click("Kick off")
  lost = `{"run":{"cup":1,"outcomes":["left"]},"kickoffs":1,"is_under_way":false,"best_totals":[]}`
  tab.store(:unsent, "cup", lost, is_heard: false)
  if each(true, false) { wait(91s) } else { leave(tab) }
  expect results(tab) == ["Lost by leaving"] and tab.count(css("dialog")) == 0
}

test "a tie doesn't kick off if its loss couldn't be saved" {
  set_time_limit(120s)
  tab = start_cup("1")
  tab.set_storage_full(true)
  tab.click("Kick off")
  expect tab.has_text(css("#no-room"), "no room to save") and tab.count(css("#stand")) == 0
  tab.set_storage_full(false)
  tab.click("Kick off")
  expect tab.count(css("#stand")) == 1
}

test "winning the last tie wins the cup, whose result fits a small phone and whose total is kept" {
  set_time_limit(300s)
  var rehearsal = Game(:glacier_bowl, cup: 1), presses = List<Int>()
  while not rehearsal.is_over() {
    if autopilot.should_press(rehearsal.crowd) { presses.push(rehearsal.crowd.now) }
    rehearsal.step(presses.has(rehearsal.crowd.now))
  }

  tab = resume_cup(
    `{"won":12},{"lost":7},{"won":11},{"won":18},{"won":14}`,
    totals: "[1,66],[2,90]",
  )
  tab.resize(640, 360)
  play(tab, presses, 3650)
  expect text_of(tab, "#standing")
    == "You've won cup 1, with a total of 68 laps! It took your replay."
  (button, box) = (tab.bounding_box("Continue"), tab.bounding_box(css("dialog")))
  expect results(tab).size == 6 and button.y + button.height <= box.y + box.height
  tab.reload()
  expect text_of(tab, "#cups-won li") == "Cup 1: best total 68 laps|Cup 2: best total 90 laps"
}

test "nothing that a person clicks or types during a run breaks the page" {
  set_time_limit(240s)
  resume_cup(`{"won":12}`).run_random_steps(40)
}
