# Reviews

## 2027-01-09, of 04c1ce4

Four small bugs, and none in the crowd's rules or the counting of laps. Times are ticks from kickoff,
40 a second.

### Bugs, worst first

1. **A new best score is lost if the browser dies just after the whistle.**
   - *Input:* in a fresh browser, play Puddle Lane with presses at 0, 43, 393 and 431. The result says
     "5 laps" and "That's your best here!". Kill the browser 2 seconds later, and open the game again.
   - *Right:* the menu shows 5 laps and a star, since README.md says that best scores are kept. A
     tie that's won does survive the same kill.
   - *Seen:* Puddle Lane has no score, and nothing says that one was lost.
2. **Escape at the whistle dismisses the result.**
   - *Input:* play a single match to 90′, and press Escape 0.1 seconds after the whistle, as someone
     would who meant to pause. The result's buttons are still off then.
   - *Right:* the result stays. README.md says "a last tap or key at the whistle doesn't dismiss the
     result".
   - *Seen:* the menu comes up at once, and a tie's result goes the same way. The score is saved, but a
     single match's laps can't be seen again unless they're a best.
3. **The coach says to wait for drummers who have finished.**
   - *Input:* a single match at The Cauldron, with no press. Its last beat is at 73′.
   - *Right:* no tip asks for a beat after that, since none is coming.
   - *Seen:* at 75′, 80′ and 89′ the tip is "Wait for the drummers, and stand on their beat…".
4. **After a crash, the menu says that a tie is in a tab that doesn't exist.**
   - *Input:* start cup 1, close the browser and open it again. Kick off, kill the browser 2 seconds
     later, and open the game in one tab.
   - *Right:* the tie is listed as "Lost by leaving", and its replay is next. README.md says that once a
     tie kicks off, leaving or reloading loses it.
   - *Seen:* "You still have your replay" and "This tie has kicked off in another tab", with no result
     listed. The only ways on are "Count it as lost" and "Give up", so the loss isn't undone.

### For the owner to decide

- **Should every press in the last 6 ticks be kept, as the ticket says?** README.md makes an exception
  for hammering, which catches as few as three presses. At Puddle Lane, 0, 19 and 40 launch a wave and
  score 2, but 0, 20 and 40 get "Still resting!" and score 0. And a press made while one is kept does
  change something: 0, 37, 62 and 82 make three stands, but with another at 42 they make two.
- **Should a win outlast full storage?** If storage fills during a tie, the page shows "Won on 11" and
  "Your changes couldn't be saved on this device". After a reload, that tie is "Lost by leaving", and
  the replay is spent. A first run that's started with storage already full gets the same notice, and
  a reload wipes it.
- **Is a phone's timeline clear enough in a drawn cup?** At 360 pixels wide, in the second tie of cup
  37, the icons for two goals and a near miss hide most of the snack break, and its own icon.

### What was tried

- **The rules, built as a native program.** In 1,800 matches of wild play, across the stadiums and
  drawn cups, a sample of the "Launch" cues was tried on a copy of the crowd, and none was false.
  In 800 more, no wave outlived a meeting, and no feed started a second wave.
- **Blind rhythms,** at every gap from 21 to 199, from eight starting ticks, in each stadium. Six won a
  star, all at The Cauldron, and none won two. The best got 6 laps, at a gap of 154 from tick 60.
- **The built page, in Chromium.** Six matches, with kept presses and hammering among them, scored the
  same as the native build, and a tie was won in extra time. Also tried: a held Enter, Space after a
  click on the crowd, a double tap on "Leave" on eight phone screens, a reload, Back and a second tab
  during a tie, full storage, and killing the browser after a kickoff and after a result.
- **Not tried:** other browsers, a screen reader, and listening to the sounds.
