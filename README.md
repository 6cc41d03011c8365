# Start the Wave

A one-button game on a 2D canvas. You lead twelve fans in a crowd of about 3,000, and have a
90-second match in which to send as many laps of a wave round the stadium as you can.

Press Space, click the big button or tap the crowd, and your twelve stand. Escape pauses.

- **Launch.** A press sends a ripple each way, and the two wipe each other out on the far side. Stand
  while the people on just one side are still tired (they turn blue), and a single wave gets away.
- **Feed.** A wave runs out of energy. Stand as its crest passes over you to top it up.
- **Rescue.** Feed a wave that's nearly spent, even one that a goal started.

There's room for three waves at once, and they all score. Each of the five stadiums has its own
goals and snack breaks, which the timeline shows in advance. Best scores are kept in the browser, and
outlast its being killed, as a tie's win does.

The smallest window that it's meant for is 320 by 568 pixels, either way up, where a dialog may have to
be scrolled. Anything smaller may be cramped.

The page is written in Stet, whose pages are experimental. It needs Node 22.15 or later to run, and
Chromium for its tests.

    stet run --watch    # serves it at http://127.0.0.1:8080
    stet prove          # proves the claims
    stet test           # runs the tests, and with --scripts the one in test/ too
    stet release        # writes the site to site/dist

## The Cup

The menu offers cups 1 to 100, typed in or picked at random. Each has five ties, one in each stadium,
in the menu's order.

- **The draw.** Cup 1 has the usual matches. The others have the same goals, near misses and snack
  breaks, at drawn minutes and places. All fall within 10′ to 85′, and avoid the twelve's section and
  the two beside it. Goals, near misses and drum beats are at least 3 minutes apart, snack breaks have
  at least 3 minutes between them, and the drums don't move. A number always gives the same cup, and no
  two cups are the same.
- **Targets.** A tie is won by reaching 40%, 50%, 60%, 70% and then 80% of the autopilot's laps in that
  match, rounded up, and at least 1. The target is shown before kickoff, and in place of the stars.
  Reaching it early doesn't end the match.
- **Extra time.** A player who's one or two laps short at 90′, while any wave has a dial, plays straight
  on. That ends the moment the target is reached, or else at 105′.
- **No coach.** The fourth and fifth ties have no tips, and the button shows only "Stand" or "Resting…".
  The boredom warning, the captions and the sounds stay.
- **Runs.** The first tie lost is replayed, and a second loss ends the run. There's one run at a time.
  It survives a reload, and can be given up after confirming. Once a tie kicks off, leaving or reloading
  loses it.
- **Totals.** Each cup that's been won keeps its best total of laps over the five winning matches. Ties
  never change a stadium's best score or stars.
- **Other tabs.** A page can't tell a tie that was abandoned from one that's being played elsewhere, so
  opening the game in another tab loses a tie too. A tab that's already open says that the tie has
  kicked off, and can't play it as well.
- **After a crash,** the menu may say that a tie has kicked off in another tab, though none is open.
  "Count it as lost" settles it.
- **Full storage.** A saved run's tie doesn't kick off while the browser has no room to record it, since a
  reload could then take back a loss.

## Reading the stadium

- For the 3 seconds before a goal, near miss, drum beat or snack break, the stands that it will affect
  are outlined, and a sign beside them says which it is, as in "Goal in 3".
- Those signs, the dials' numbers and "YOU" are at least 10 pixels in any window.

## Boring the crowd

- A stand is idle if it feeds no wave, as ripples, launches and "Too late" stands are. A press while
  the twelve are resting isn't a stand.
- The first two idle stands in a row are free. The third, and each after it, bores the crowd: every
  wave that has a dial loses a quarter of a full load of energy, down to none. What the stand itself
  starts begins full.
- Any feed ends the row, and a stand that comes 5 seconds of match time or more after the last begins
  a new one. Each match begins with no row.
- The button carries a warning while an idle stand would cost a wave something. When one does, a
  caption says "The crowd's getting bored". With no wave to lose anything, there's neither.
- Neither the coach's tips nor the autopilot lead to a third idle stand. When the stands that a tip
  needs aren't free, it asks for just the one that is, or says to sit tight.

## A press that's only just too early

- A press is kept if the button has 6 ticks or fewer of "Resting…" to go, whether from a stand or from
  being put off. There are 40 ticks in a second. The twelve stand on the first tick that they can, just
  as for a press on that tick, with the same caption, sound and cost.
- A kept press puts nobody off, and gets neither "Still resting!" nor its sound. The button says
  "Resting…" until the twelve are up, with no flash of another cue.
- While one press is being kept, more make no stand and put nobody off.
- It waits through a pause and into extra time, and is dropped when its match ends or is left.
- **Hammering is still worth one stand at most,** which outranks the above. Presses that each come
  within 20 ticks of the last are one bout of hammering, even those made while one is kept. Once a bout
  has had its stand, none of its presses is kept. So presses at 0, 10 and 40 make two stands, and so do
  0, 30 and 40, but 0, 20 and 40 make one.

## What the button says

- "Too late", once the wave that the twelve would join has met another. A stand then feeds nothing,
  is idle, and gets no caption and only the plain sound.
- At Tunnel Road, two waves have also met when one has come to the two columns beside the twelve on one
  side of the tunnel, and another has on the other. It's "Too late" until both have sat down.
- At The Cauldron, "Launch" for the 6 ticks before a drum beat and on the beat, wherever a press
  would launch, as well as after it. There are 40 ticks in a second. Resting, a feed, "Too late" and
  a wave that's coming all come first.

## What the coach says

- Where there are old-timers, a launch goes away from them. While more waves are running against that
  direction than with it, no tip asks for a launch. In place of "There's room for another wave", the tip
  is to keep feeding, since a launch would meet the wave head-on. The button still says what a press
  would do.
- After The Cauldron's last beat, no tip asks for one. With a wave going, the tip is to keep it fed, and
  with none, it says that the drummers have finished. Waves that go opposite ways cancel out, so a
  goal's two ripples count as none.
- So that it doesn't flicker, the page shows a new tip once it has lasted 0.4 seconds. One that breaks
  either rule above is gone within that time, even if the next hasn't settled.

## The rules that it keeps

### Proved

These hold for any presses, in single matches, ties and extra time. The names in parentheses say where
to find the claims. For the rest, see fairness.stet and crowd.stet.

**Standing**

- **Nobody stands unless they're rested and prompted.** Whoever gets up is in their seat, and has sat
  for their whole rest, which is at least 0.6 seconds. Unless they're one of the twelve, three of
  their neighbors are standing, or a goal, near miss or drum beat lifts their seat at that moment.
- **The twelve stand for the button, and for nothing else.** They get up together, exactly when they
  aren't resting and there's a press, new or kept. (`is_played_fairly`.)
- **A press is kept exactly when it's 1 to 6 ticks early,** unless it's part of hammering that has had
  its one stand. It waits until the twelve can stand, and no match begins with one. Only a press
  that's thrown away puts them off. (`is_played_fairly` and `Game.new`.)
- **A kept press acts just like one that's on time.** The crowd does the same, and the caption and
  sound are due when the twelve stand. (`Game.step` and `news.step`.)
- **One press never makes two stands.** A match has never had more stands than presses.
  (`count_stands`.)
- **Hammering brings the twelve up once at most,** for as long as each press comes within half a
  second of the last. (`count_hammered_rises`.)

**Laps**

- **A lap is one connected wave that has passed every section in order.** Behind each lap is one chain
  of people, which the button or the match started, and which passed all twelve sections. Each person
  in it got up while the one before was standing within two seats of them, or of their block if
  they're one of the twelve. (`Trail.laps`.)
- **Separate ripples never add up to a lap.** The score counts only each wave's own whole laps, so
  it's 0 until one has gone all the way round. (`Game.laps`.)
- **The score never falls, and a wave's lap is paid once.** A press starts at most one wave each way,
  as does each block of people that the match lifts, and a wave is paid for the furthest that it has
  come. It's only tested that a ripple can't take over a passing wave and cost it its lap, and that
  what looks like one wave isn't paid as two.
- **Waves that meet wipe each other out.** They meet when both have gone eight columns, in opposite
  directions, and their front people are standing within four columns of each other, or face each other
  from the two columns on each side of the tunnel. From 0.3 seconds later nobody joins either, even if
  it's fed. The rule never ends a wave whose front wasn't that close to another's. That two waves can't
  slip past each other is only tested.

**Energy**

- **The button never invites a feed for a wave that has met another,** across the tunnel or anywhere
  else, and no such wave gains energy. (`Game.advice`.) That it says "Too late" is only tested.
- **A wave loses energy only as time passes, or to a third or later idle stand in a row.** That
  stand takes a quarter of a full load, or all that's left, from each wave that has a dial, and nothing
  from any other. The row is counted as "Boring the crowd" says.
- **An idle stand costs energy only if the warning was due first,** and its caption is then due too.
  The warning is due exactly when the row has two idle stands or more, and a wave with a dial has
  energy. (`news.step` and `boredom.is_at_risk`.)
- **The autopilot never presses for a third idle stand, and no tip asks for one.**
  (`autopilot.should_press` and `coach.tip`.)

**Tips**

- **Where there are old-timers, no tip asks for a launch that would go against most of the waves.**
  (`coach.tip`.) That a launch goes away from them is only tested.
- **No tip asks for a drum beat that isn't coming.** (`coach.tip`.)
- Which tip comes in place of those, and how soon the page shows it, are only tested.

**Results**

- **Extra time comes only as "The Cup" says, and nothing changes after the final whistle.** A single
  match ends at 90′. So does a tie, unless it's one or two laps short while a wave has a dial. Then it
  ends as soon as the target is reached, or at 105′. (`has_had_final_whistle`.)
- **A best score is the most laps of a finished single match.** No match lowers it or changes another
  stadium's, and a tie changes none. (`best_laps.note_result`.) That a higher best from an earlier
  version still counts is only tested.
- **A run advances only when its next tie is finished with the target reached.** Each kickoff gets one
  result at most. (`Career.finish`.)
- **No later play changes or takes back a result in a run.** A forfeited tie is a loss, a second loss
  ends the run, and no run starts while another is going. (`Career` and `Run.next_tie`.)
- **Only winning a cup sets its best total.** No win lowers it or changes another cup's.
  (`Career.finish`.)

### Where the proofs stop

- **Saving isn't proved, and can fail.** If the browser's storage fills during a tie, the page says
  that it couldn't save, and a reload then turns even a win into a loss.
- **The page around the rules is only tested.** That covers:
  - turning a key or a tap into one press, and holding a kept press through a pause;
  - showing the right cue, warning, caption, dials and score when they're due;
  - forfeiting a tie when the page is left, reloaded or closed, and asking before a run is given up;
  - never letting the autopilot play for you or set a record.
- **The proofs take the code's word for some facts,** which tests check:
  - who the twelve are, who's away for a snack, how far people see, and how long they stand;
  - who needs more than the shortest rest, and how much of "Resting…" is left;
  - which stands are feeds, and which waves have a dial;
  - each tie's match and target, and the sum of a run's winning laps.
- **They don't read a tip's words.** How many idle stands it asks for, and whether it needs a beat, are
  written by hand beside them.
- **They don't rule out the game stopping with an error.** Some sums and indexes are only checked as
  it runs.

### Only tested

Apart from the twelve, the proofs say when people can't stand. That they do, when they should, is
tested.

- Waves travel, and one that's launched beside tired people lasts. In snack breaks and in wild play
  in cups 1 and 37, waves that meet die out. A wave doesn't swirl as people come back.
- A wave is in one place: nobody joins it far from its front, however a cheer falls.
- When the button says "Launch", one wave leaves in the direction shown, and gets at least eight
  columns. The button goes by a rule of thumb, which is tried at both ends of each chance in wild
  play in cups 1 and 37. Before a beat and on it, the button tries the press on a copy of the
  crowd, and tests check on each such tick that it says "Launch" just when a press would launch.
- No steady rhythm that starts on the kickoff's own tick wins a star. Every gap under 5 seconds is
  played out in every stadium. One that starts later can be lucky: at The Cauldron, a press every 150
  ticks from tick 1 or 5 gets 3 laps, which is one star. That's allowed.
- Hammering from kickoff scores nothing in any stadium. Begun later, its one stand may launch or
  feed a wave, as any single press may.
- Whole matches of presses at random paces agree with a plain model of the button's rules, and bring
  the same news and laps as presses on just the ticks of their stands.
- What a feed adds, rescues, cheers, snack breaks and the tunnel work as described here.
- No stadium makes a lap by itself, and each one's three stars can be won.
- A referee who sees only who is standing watches a minute of wild play in each stadium, and all of
  cup 37 up to 105′. It finds a reason for every rise, and a circuit of its own for every lap that's
  paid.
- All 500 ties keep the rules of the draw, no two are the same, and a checksum pins them.
- Every target can be reached, and none without a press. Each of the 500 ties is played out by the
  autopilot, and again with no press. The autopilot's laps are written down in targets.stet, so a
  change to the crowd or the autopilot fails that test until they're brought up to date.
- Ties are played on the page to a win, a loss, extra time and a cup, and with reloads, two tabs and
  full storage. The fourth has no coach there, and the third has one.
- Outlines come on the right ticks and stands, and their signs don't cover each other. The dials and
  "YOU" are measured on three phones' screens, and the close-up's names are clear of its bars.
- The warning fits on the button without moving it, a pause doesn't end a row, and the warning and
  its caption are in live regions for a screen reader.
- A new best outlasts killing Chromium 2 seconds after the whistle, and no result is saved in a place
  that a kill could undo. A best that an earlier version saved is shown until it's beaten.
- The page shows the clock and the records. Its tests also read some pixels of both pictures.
- A held key acts once, and a last tap or key at the whistle, Escape included, doesn't dismiss the
  result.
- The stadium and the button are in sight from 320 by 568 up, and neither picture is stretched.

The sounds run in the tests, but nobody has listened to them. The page has only been tried in
Chromium, with no GPU, and the difficulty was set with scripted players.

## Rules that the brief doesn't give

- The twelve follow only the button. They don't join a wave by themselves.
- A press while they're resting, unless it's kept, puts them off for a third of a second, and another
  for half a second, so hammering is worth one press at most. Hammering means two presses a second or
  more.
- A lap is counted from wherever its wave began. Standing just before a wave arrives cuts it off, and
  the ripple that runs on is a new wave with a whole lap still to do.
- Nobody joins a wave that's out of energy, or that went by more than a section ago. Nor does
  anyone stand twice running for one pass of a wave.
- Columns where everyone is tired cut a cheer into blocks, and each block sends out its own ripples.
- People who stood recently are slower to get up, so waves space themselves out.
- A stadium's match is the same every time, so that scores can be compared. Only a finished match
  sets a record.
- The result's buttons are off for three quarters of a second after the whistle, in single matches and
  ties. Escape does nothing until then, and nor does one that's still held. A fresh one goes to the menu.

## The code

It's all in site/src.

| Part | Files |
|-|-|
| The rules | seats, stadium, crowd, trail, waves, feeding, boredom, game, venues, best_laps |
| The Cup's rules | cups, fixtures, targets, run, career |
| What the proofs hold them to | fairness, chain, scoring |
| Reading the game | advice, coach, news, captions, autopilot |
| State | session, records, cup_records, sound |
| Views | app, menu, cup_menu, run_summary, scoreboard, controls, dialogs |
| Drawing | overview, close_up, and the small files that they import |

The page uses Stet's look, icons, tabs and dialogs. It leaves out widgets/shortcuts, since two keys
need no palette or help sheet, and widgets/toasts, since a caption has to appear where the thing
happened. It leaves out extra/data_table too, since a run's results and the cups won are one-line
lists in a fixed order, with nothing to sort or filter.
