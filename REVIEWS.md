# Reviews

## 2027-01-09, of 04c1ce4

Four small bugs, and none in the crowd's rules or the counting of laps. Times are ticks from kickoff,
40 a second.

### Bugs, worst first

1. **A new best score is lost if the browser dies just after the whistle.**
   - *Input:* in a fresh browser, play Puddle Lane with presses at 0, 43, 393 and 431. The result says
     "5 laps" and "That's your best here!". Kill the browser 2 seconds later, and open the game again.
   - *Right:* the menu shows 5 laps and a star, since README.md says that best scores are kept. A
     tie that's won does survive the same kill.
   - *Seen:* Puddle Lane has no score, and nothing says that one was lost.
2. **Escape at the whistle dismisses the result.**
   - *Input:* play a single match to 90′, and press Escape 0.1 seconds after the whistle, as someone
     would who meant to pause. The result's buttons are still off then.
   - *Right:* the result stays. README.md says "a last tap or key at the whistle doesn't dismiss the
     result".
   - *Seen:* the menu comes up at once, and a tie's result goes the same way. The score is saved, but a
     single match's laps can't be seen again unless they're a best.
3. **The coach says to wait for drummers who have finished.**
   - *Input:* a single match at The Cauldron, with no press. Its last beat is at 73′.
   - *Right:* no tip asks for a beat after that, since none is coming.
   - *Seen:* at 75′, 80′ and 89′ the tip is "Wait for the drummers, and stand on their beat…".
4. **After a crash, the menu says that a tie is in a tab that doesn't exist.**
   - *Input:* start cup 1, close the browser and open it again. Kick off, kill the browser 2 seconds
     later, and open the game in one tab.
   - *Right:* the tie is listed as "Lost by leaving", and its replay is next. README.md says that once a
     tie kicks off, leaving or reloading loses it.
   - *Seen:* "You still have your replay" and "This tie has kicked off in another tab", with no result
     listed. The only ways on are "Count it as lost" and "Give up", so the loss isn't undone.

### For the owner to decide

- **Should every press in the last 6 ticks be kept, as the ticket says?** README.md makes an exception
  for hammering, which catches as few as three presses. At Puddle Lane, 0, 19 and 40 launch a wave and
  score 2, but 0, 20 and 40 get "Still resting!" and score 0. And a press made while one is kept does
  change something: 0, 37, 62 and 82 make three stands, but with another at 42 they make two.
- **Should a win outlast full storage?** If storage fills during a tie, the page shows "Won on 11" and
  "Your changes couldn't be saved on this device". After a reload, that tie is "Lost by leaving", and
  the replay is spent. A first run that's started with storage already full gets the same notice, and
  a reload wipes it.
- **Is a phone's timeline clear enough in a drawn cup?** At 360 pixels wide, in the second tie of cup
  37, the icons for two goals and a near miss hide most of the snack break, and its own icon.

### What was tried

- **The rules, built as a native program.** In 1,800 matches of wild play, across the stadiums and
  drawn cups, a sample of the "Launch" cues was tried on a copy of the crowd, and none was false.
  In 800 more, no wave outlived a meeting, and no feed started a second wave.
- **Blind rhythms,** at every gap from 21 to 199, from eight starting ticks, in each stadium. Six won a
  star, all at The Cauldron, and none won two. The best got 6 laps, at a gap of 154 from tick 60.
- **The built page, in Chromium.** Six matches, with kept presses and hammering among them, scored the
  same as the native build, and a tie was won in extra time. Also tried: a held Enter, Space after a
  click on the crowd, a double tap on "Leave" on eight phone screens, a reload, Back and a second tab
  during a tie, full storage, and killing the browser after a kickoff and after a result.
- **Not tried:** other browsers, a screen reader, and listening to the sounds.

## 2027-01-09, a second look, of 8fd7bbe

Two more bugs, both in the advice that the player is given, and none in the counting of laps or the
Cup's results. The code hasn't changed since the review above, so its four bugs still stand. Times are
ticks from kickoff, 40 a second.

### Bugs, worst first

1. **The coach asks for a launch that wipes out the player's only wave.**
   - *Input:* a single match at Puddle Lane. Press at 2785. The goal at 71′ stops one ripple, and the
     other makes a lap anticlockwise. Feed it at 3066. The tip says "There's room for another wave.
     Just after a feed, launch one behind it.", and the button turns green with "Launch →". Obey them,
     at 3115.
   - *Right:* no tip asks for that launch, or it warns about the direction, as The Cauldron's does. A
     launch here can only go clockwise, which is head-on at the wave and not behind it, and SPEC.md says
     that waves which meet wipe each other out.
   - *Seen:* "Launched!", and then both waves are "Wiped out" at 3245. The match ends on 1 lap. Without
     the press that the coach asked for, it ends on 2. The same tip and cue come at Harbor Park after
     presses at 1264 and 1546. In the native build they also come at Tunnel Road after 1020 and 1305,
     and in cup 3's third tie after 2141 and 2442, where the wave is a goal's ripple that was rescued.
2. **At the tunnel, the button offers to rescue waves that are already lost.**
   - *Input:* a single match at Tunnel Road, with no press before 59′. The two ripples from the goal at
     56′ arrive together, and stand face to face with the twelve between them. Press at 2366.
   - *Right:* "Too late", and no praise for a press. The ticket on idle stands called it a fault when
     "the button offers to feed a wave that's already lost" to a meeting by the fans, and README.md
     says that it never invites a feed for a wave that has met another.
   - *Seen:* a gold "Rescue it!" from 2359 to 2373. The press gets "Rescued!", and 0.3 seconds later the
     wave is "Wiped out". No press on any of those 15 ticks saves either wave. With no press, the game
     itself says "Wiped out" at 2375, and never "Too late". The proved claim still holds, since it
     counts only fronts within four columns as having met, and across the tunnel they're five apart.

### For the owner to decide

- **Should a feed be praised when the drummers have just blocked the wave?** At The Cauldron, press at
  520, 1080 and 1364. The last comes just after the right-hand drummers' beat, and gets "Feed it!" and
  "Perfect!". The wave ends 0.3 seconds later with "Too tired here".
- **Is a small phone on its side meant to be playable?** In a window of 640 by 280, the stadium is about
  130 pixels wide. "YOU" is cut off at the top, a dial hides the number in "Goal in 2", and "+1 lap" is
  too small to read. At 667 by 331 all three can be made out. At 320 by 256, which is a desktop zoomed
  to 400%, the stadium is gone, and the score and the tip lie over the close-up.

### What was tried

- **Every cue, and not a sample,** in a native build of the rules. In 900 matches across the stadiums
  and drawn cups, each of 310,265 ticks of "Launch" was pressed on a copy of the crowd, and each sent
  one wave the way shown. So was each of 112,091 ticks that offered a feed, which led to bug 2 and the
  first question. A scripted player who obeys the tips led to bug 1.
- **Two rules that README.md says are only tested.** In 2,001 matches of wild play, no two waves slipped
  past each other, and no two ran as one for a second. Every lap was announced once, and no dial
  passed 100.
- **The built page, in Chromium.** Both bugs and both questions were seen there. All five ties of cup 100
  scored as they do natively, and its total of 110 outlasted a reload. Double clicks and taps on the
  Cup's buttons, in five windows, started and gave up nothing by accident. Odd cup numbers were read
  or refused sensibly, and two tabs that finished a match kept the better score.
- **Storage.** A tie's win outlasted killing the browser 0.3 seconds later, reopening in two tabs at
  once, and a reload as the page opened. With storage blocked, a run plays on and says that it can't
  save. A win that found storage full is saved by the next kickoff, once there's room.
- **Speed.** With the processor slowed four times, The Cauldron's first 15 seconds kept time, at over 50
  frames a second. The menu's script memory stayed near 3 MB over 18 minutes of its demonstration.
- **Not tried:** other browsers, a real phone, a screen reader, and listening to the sounds.
