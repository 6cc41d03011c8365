# Start the Wave

A one-button game on a 2D canvas. You lead twelve fans in a crowd of about 3,000, and have a
90-second match in which to send as many laps of a wave round the stadium as you can.

Press Space, click the big button or tap the crowd, and your twelve stand. Escape pauses.

- **Launch.** A press sends a ripple each way, and the two wipe each other out on the far side. Stand
  while the people on just one side are still tired (they turn blue), and a single wave gets away.
- **Feed.** A wave runs out of energy. Stand as its crest passes over you to top it up.
- **Rescue.** Feed a wave that's nearly spent, even one that a goal started.

There's room for three waves at once, and they all score. Each of the five stadiums has its own
goals and snack breaks, which the timeline shows in advance. Best scores are kept in the browser.

The page is written in Stet, whose pages are experimental. It needs Node 22.15 or later to run, and
Chromium for its tests.

    stet run --watch    # serves it at http://127.0.0.1:8080
    stet prove          # proves the claims
    stet test           # runs the tests
    stet release        # writes the site to site/dist

## The rules that it keeps

### Proved

- **Nobody stands unless they're rested and prompted.** Whoever gets up is in their seat, and has sat
  for their whole rest, which is at least 0.6 seconds. Either three of their neighbors are standing,
  or the match has a cheer for their seat at that moment, or they're one of the twelve and the
  button was pressed. (`Crowd.step`, against fairness.stet.) That the list of a seat's neighbors
  has nobody twice is only tested, for every seat.
- **A lap is one connected wave that has passed every section in order.** Each lap belongs to one
  chain of people, which only the button or the match can start. Everyone else in it got up while
  the one before them was standing and in sight. That chain has passed all twelve sections in order,
  once for each of its laps. (`Crowd.step` and `Trail.laps`, against chain.stet.) In sight means up
  to two seats away, and for the twelve, up to two seats from their block.
- **Separate ripples never add up to a lap.** The score is the sum of each wave's own whole laps, so
  it's 0 until one chain has gone all the way round. (`Waves.laps`.)

### Only tested

The proofs say when people can't stand and when a lap can't count. That they do, when they should,
is tested.

- Waves travel, and those that meet wipe each other out. One that's launched beside tired people
  lasts, and when the button says "Launch", one wave leaves in the direction shown.
- Energy, feeding, rescues, cheers, snack breaks and the tunnel work as described here.
- No stadium makes a lap by itself, and each one's three stars can be won. A referee who sees only
  who is standing also checks the first two rules, over a minute of wild play in each stadium.
- The page passes presses on and shows the score, the clock and the records. Its tests also read
  some pixels of both pictures.

The sounds run in the tests, but nobody has listened to them. The page has only been tried in
Chromium, with no GPU, and the difficulty was set with scripted players.

## Choices that the brief left open

- The twelve follow only the button. They don't join a wave by themselves.
- A press while they're resting puts them off for a third of a second, and another for half a second.
  So hammering, at two presses a second or more, scores nothing. A slower blind rhythm can score,
  since a second stand, a little over a second after the first, is how a wave is launched.
- A lap is counted from wherever its wave began. Standing just before a wave arrives cuts it off, and
  the ripple that runs on is a new wave with a whole lap still to do.
- Nobody joins a wave that's out of energy, or that went by more than a section ago.
- People who stood recently are slower to get up, so waves space themselves out.
- A stadium's match is the same every time, so that scores can be compared. Only a finished match
  sets a record.

## The code

It's all in site/src.

| Part | Files |
|-|-|
| The rules | seats, stadium, crowd, trail, waves, feeding, game, venues |
| What the proofs hold them to | fairness, chain |
| Reading the game | advice, coach, news, captions, autopilot |
| State | session, records, sound |
| Views | app, menu, scoreboard, controls, dialogs |
| Drawing | overview, close_up, and the small files that they import |

The page uses Stet's look, icons and dialogs. It leaves out widgets/shortcuts, since two keys need no
palette or help sheet, and widgets/toasts, since a caption has to appear where the thing happened.
