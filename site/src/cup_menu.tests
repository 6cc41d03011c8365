import test_tabs { css }
import ./playing { open_menu, results, resume_cup, start_cup, text_of }

with test_tabs

test "a number that's no cup's gets a helpful sentence, and starts no run" {
  set_time_limit(120s)
  tab = start_cup(each("0", "101", "2.5", "abc", ""))
  expect text_of(tab, "#cup-mistake")
    == "Type a whole number from 1 to 100, or pick a cup at random."
  expect tab.stored(:unsent, "cup") is none
  tab.type("Cup number", "100")
  tab.press_in("Cup number", "enter")
  expect text_of(tab, "#cup-title") == "Cup 100" and tab.stored(:unsent, "cup") is not none
}

test "a run shows its first target, survives a reload, and is only given up after confirming" {
  set_time_limit(120s)
  tab = start_cup("1")
  tab.click("Give up")
  tab.click("Keep going")
  tab.reload()
  expect text_of(tab, "#next-tie") == "Tie 1 of 5: Puddle Lane"
  expect text_of(tab, "#next-target") == "Target: 10 laps" and not tab.is_visible("Start the cup")
  tab.click("Give up")
  tab.click("Give up the run")
  expect tab.is_visible("Start the cup")
  tab.reload()
  tab.click("The Cup")
  expect tab.is_visible("Start the cup")
}

test "a cup can be picked at random" {
  set_time_limit(120s)
  tab = open_menu()
  tab.click("The Cup")
  var picked = Set<Text>()
  for _ in 0..3 {
    tab.click("Pick one at random")
    _ = picked.add(text_of(tab, "#cup-title"))
    tab.click("Give up")
    tab.click("Give up the run")
  }

  expect picked.size > 1
}

test "the menu lists a run's results, its next tie, and the cups that have been won" {
  set_time_limit(120s)
  tab = resume_cup(`{"won":12},{"lost":7}`, totals: "[37,70],[2,66]")
  expect results(tab) == ["Won on 12", "Lost on 7"]
  expect text_of(tab, ".results span") == "Puddle Lane target 10|Harbor Park target 11"
  expect text_of(tab, "#standing") == "Your one replay is next. Another loss ends the run."
  expect text_of(tab, "#next-tie") == "Replay of tie 2 of 5: Harbor Park"
  expect tab.attribute(css("#overview"), "aria-label") == "Harbor Park, from above"
  expect text_of(tab, "#cups-won li") == "Cup 2: best total 66 laps|Cup 37: best total 70 laps"
}

test "the menu gives the total of a cup that was won with no loss" {
  set_time_limit(120s)
  tab = resume_cup(`{"won":12},{"won":11},{"won":18},{"won":14},{"won":13}`)
  expect text_of(tab, "#standing")
    == "You've won cup 1, with a total of 68 laps! You didn't need your replay."
}

test "a saved run that couldn't have happened is ignored" {
  set_time_limit(120s)
  tab = resume_cup(each("nonsense", `"left","left",{"won":12}`, `{"won":20},`.repeat(5) + `"left"`))
  tab.click("The Cup")
  expect tab.is_visible("Start the cup")
}

test "the rules explain the Cup, and open at their top" {
  set_time_limit(120s)
  tab = open_menu()
  tab.click("How to play")
  for words in ["100 cups", "target", "extra time", "no coach", "replayed", "best total"] {
    expect tab.has_text(css("dialog"), words)
  }

  expect tab.bounding_box(css("dialog h2")).y >= 0.0
}
