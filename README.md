# Start the Wave

Start the Wave is a one-button game for a web browser. You lead twelve fans in a football crowd of
about 3,000, and the button makes them stand. The aim is to start a wave, and to send it round the
stadium as many times as you can in a 90-second match.

## Running it

The game is a page that draws on a 2D canvas. It's written in Stet, whose pages are experimental, so
you need `stet` and Node 22.15 or later. Run this in the project's folder, and then open
http://127.0.0.1:8080.

    stet run --watch

## Your first match

1. The menu opens with Puddle Lane chosen. Press **Enter**, or click "Kick off".
2. Press **Space** straight away. Your twelve stand, and a ripple runs off each way. Everyone who
   has stood turns blue until they've rested.
3. About a second later, only the old-timers on your left are still blue, and the big button turns
   green and says "Launch →". Press **Space** again while it does. The caption says "Launched!", and
   a single wave leaves to the right.
4. Now press nothing. The counter shows 1 lap about 10 seconds into the match, and 2 laps about 8
   seconds after that. The wave then runs out of energy, and at full time the result says "2 laps".

That was a *launch*, which works whenever the people on just one side of you are tired. To score
more, *feed* the wave by standing as its crest passes over you, which tops up its energy. Feeding
one that's nearly spent is a *rescue*, and you can even rescue one that a goal started. There's room
for three waves at once, and they all score.

Clicking the big button or tapping the crowd does the same as Space. Escape or P pauses the match.

## What's proved, and what's only tested

In [the rules](#the-rules) below, **a sentence in bold is proved** for any presses, in single
matches, ties and extra time. The names in parentheses say where to find its claims. Every other
rule is only tested.

In short, the proofs cover who may stand, what becomes of a press, what counts as a lap, when a wave
loses energy, what the coach may ask for, when a match ends, and which results count. Apart from the
twelve, they only say when people can't stand. That people do stand, so that waves travel, is
tested.

The proofs stop short in these places:

- Saving isn't proved, and it can fail, as [Saving](#saving) explains.
- The page around the rules is only tested. It turns a key or a tap into one press, pauses, shows
  each cue, tip, warning, caption, dial and score when it's due, forfeits a tie that's left, asks
  before a run is given up, and keeps the autopilot from playing for you.
- The proofs take the code's word for some facts, which tests check. Those are who the twelve are,
  who's away for a snack, how far people see, how long they stand, who needs more than the shortest
  rest, how much of "Resting…" is left, which stands are feeds, which waves have a dial, each tie's
  match and target, and the sum of a run's winning laps.
- They don't read a tip's words. How many idle stands a tip asks for, and whether it wants a launch
  or needs a beat, are written by hand beside them.
- They don't rule out the game stopping with an error, since some sums and indexes are only checked
  as it runs.

The tests that go furthest are these:

- A referee who sees only who is standing watches a minute of wild play in each stadium, and all of
  cup 37 through extra time. It finds a reason for every rise, and a circuit of its own for every
  lap.
- Whole matches of presses at random paces are compared with a plain model of the button, and wild
  play is compared with a plain model of boredom.
- Wild play in cups 1 and 37 tries meetings, and both ends of each chance to launch. At The
  Cauldron, the cue is tried on every tick that leads up to a beat.
- Every steady rhythm with a gap under 5 seconds is played out in every stadium.
- All 500 ties are held to the rules of the draw, and a checksum pins them. Each is played out by
  the autopilot, and again with no press.
- Ties are played on the page to a win, a loss, extra time and a cup, and with reloads, two tabs and
  full storage. Other page tests read pixels of both pictures, and measure them on three phones'
  screens.
- A script kills Chromium 2 seconds after the whistle, and then looks for the new best score.

The sounds run in the tests, but nobody has listened to them. The page has only been tried in
Chromium, with no GPU, and the difficulty was set with scripted players.

## The rules

The game moves in *ticks*, and there are 40 in a second. A minute on the match's clock, written as
1′, passes in a second. The stands are a ring of twelve sections, and each section has 18 columns of
seats.

### The crowd

- **Nobody stands unless they're rested and prompted. They have to be in their seat, and to have sat
  for their whole rest, which is at least 0.6 seconds. Unless they're one of the twelve, three of
  their neighbors have to be standing, or a goal, near miss or drum beat has to lift their seat at
  that moment.** (`is_fair_tick`)
- People who stood recently are slower to get up, so waves space themselves out.
- Nobody joins a wave that's out of energy, or that went by more than a section ago, so a wave is
  always in one place. Nor does anyone stand twice running for one pass of a wave, so it doesn't
  swirl as people come back from a snack.
- Each of the five stadiums has its own goals and snack breaks. Its single match is the same every
  time, so that scores can be compared.
- A goal, a near miss or a drum beat is a *cheer*. Columns where everyone is tired cut a cheer into
  blocks, and each block sends out its own ripples.
- At Tunnel Road, no wave crosses the tunnel unless the twelve stand for it.

### The button

- **The twelve stand for the button, and for nothing else, so they never join a wave by themselves.
  They get up together, exactly when they aren't resting and there's a press, new or kept.**
  (`is_played_fairly`)
- **One press never makes two stands.** (`count_stands`)
- **A press is *kept* exactly when the button has 1 to 6 ticks of "Resting…" to go, whether from a
  stand or from being put off, unless it's hammering that has had its stand. The twelve then stand
  on the first tick that they can. The crowd does just what it would for a press on that tick, at
  the same cost, and the same caption and sound are due then.** (`Game.step`, `news.step`)
- **While one press is being kept, more make no stand and put nobody off. No match begins with a
  kept press.** (`is_played_fairly`, `Game.new`) A kept one waits through a pause and into extra
  time, and is dropped when its match ends or is left. The button says "Resting…" until the twelve
  are up, with no flash of another cue.
- **Any other press while they're resting is thrown away, and only that puts them off. The first
  does so for about a third of a second, and another in a row for just over half a second.**
  (`is_played_fairly`) Only such a press gets "Still resting!" and its sound.
- Presses that each come within 20 ticks of the last, which is two a second or more, are one bout of
  *hammering*. That includes those made while one is kept. **A bout brings the twelve up once at
  most.** (`count_hammered_rises`) So presses on ticks 0, 10 and 40 make two stands, and so do 0, 30
  and 40, but 0, 20 and 40 make one. A bout's one stand may launch or feed a wave, as any press may.
- A key that's held down acts once.

### Waves and laps

- A stand that joins no wave sends a ripple each way, unless tired people stop one. A ripple that
  has gone eight columns is shown as a wave, with a *dial* for its energy.
- **A lap is one connected wave that has passed every section in order, counted from wherever it
  began. Behind each lap is one chain of people, which the button or the match started. Each person
  in it got up while the one before was standing within two seats of them, or of their block if
  they're one of the twelve.** (`Trail.laps`)
- **Separate ripples never add up to a lap, since the score counts only each wave's own whole
  laps.** (`Game.laps`)
- **The score never falls, and a wave's lap is paid once. A press starts at most one wave each way,
  as does each block of a cheer, and a wave is paid for the furthest that it has come.**
  (`is_fair_tick`) A ripple can't take over a passing wave and cost it its lap, and what looks like
  one wave isn't paid as two.
- Standing just before a wave arrives cuts it off. The ripple that runs on is a new wave, with a
  whole lap still to do.

### Waves that meet

- **Two waves *meet* when both have gone eight columns, in opposite directions, and their front
  people are standing within four columns of each other. They also meet when they face each other
  across the tunnel, from the two columns on each side of the twelve. No wave is counted as meeting
  unless its front was that close to another's.** (`Waves.note_meetings`)
- **Waves that meet wipe each other out. Neither gains any more energy, and from 0.3 seconds later
  nobody joins either.** (`is_fair_tick`) Two waves can't slip past each other.

### Energy and boredom

- A stand is *idle* if it feeds no wave, as ripples, launches and "Too late" stands are. A press
  while the twelve are resting isn't a stand.
- **Idle stands are counted in a row. Any feed ends the row, and a stand that comes 5 seconds of
  match time or more after the last begins a new one. Each match begins with no row.**
  (`is_fair_tick`, `Game.new`) A pause doesn't end a row.
- **The first two idle stands in a row are free. The third, and each after it, bores the crowd.
  Every wave that has a dial then loses a quarter of a full load, or all that it has left. Other
  waves lose nothing, and what the stand itself starts begins full. Apart from that, a wave loses
  energy only as time passes.** (`is_fair_tick`)
- **The button's warning is due exactly when the row has two idle stands or more, and a wave with a
  dial has energy. An idle stand costs energy only if the warning was due first, and the caption
  "The crowd's getting bored" is then due too.** (`boredom.is_at_risk`, `news.step`) With no wave to
  lose anything, there's no caption.

### What the button says

- When it says "Launch", a press sends one wave in the direction shown, for at least eight columns.
  That cue goes by a rule of thumb.
- At The Cauldron, it also says "Launch" for the 6 ticks before a drum beat and on the beat, just
  when a press would launch, which it finds out on a copy of the crowd. Resting, a feed, "Too late"
  and a wave that's coming all come first.
- **It never invites a feed for a wave that has met another.** (`Game.advice`) Once the wave that
  the twelve would join has done so, it says "Too late", and at the tunnel that lasts until both
  waves have sat down. A stand then gets no caption, and only the plain sound.

### What the coach says

- **No tip asks for a third idle stand in a row.** (`coach.tip`) When the stands that a tip needs
  aren't free, it asks for just the one that is, or says to sit tight.
- Where there are old-timers, a launch goes away from them. **While more waves are running against
  that direction than with it, no tip asks for a launch.** (`coach.tip`) In place of "There's room
  for another wave", the tip is to keep feeding, since a launch would meet the wave head-on. The
  button still says what a press would do.
- **No tip asks for a drum beat that isn't coming.** (`coach.tip`) After The Cauldron's last beat,
  the tip is to keep a wave fed if one is going, and otherwise it says that the drummers have
  finished. Waves that go opposite ways cancel out, so a goal's two ripples count as none.
- So that it doesn't flicker, the page shows a new tip once it has lasted 0.4 seconds. One that
  breaks either of the last two rules is gone within that time, even if the next hasn't settled.

### Scores and stars

- **A single match ends at 90′, and nothing changes after any match's final whistle.**
  (`Game.is_over`, `is_played_fairly`)
- **A stadium's best score is the most laps of a finished single match there. No match lowers it or
  changes another stadium's, and a tie changes none.** (`best_laps.note_result`) Its stars go by
  that score. A higher best that an earlier version saved still counts, until it's beaten.
- Each stadium's three stars can be won, but no match makes a lap without a press, and hammering
  from kickoff scores nothing.
- No steady rhythm with a gap under 5 seconds wins a star, if it starts on the kickoff's own tick.
  One that starts later is allowed to be lucky. At The Cauldron, a press every 150 ticks from tick 1
  or 5 gets 3 laps, which is one star.
- The *autopilot* plays behind the menu, and never plays for you or sets a record. **It never
  presses for a third idle stand in a row.** (`autopilot.should_press`)

### The Cup

- The menu offers cups 1 to 100, typed in or picked at random. Each has five matches, called *ties*,
  one in each stadium, in the menu's order. A number always gives the same cup, and no two cups have
  a tie in common.
- Cup 1 has the usual matches. The others have the same goals, near misses and snack breaks, at
  drawn minutes and places. All of those fall within 10′ to 85′, and avoid the twelve's section and
  the two beside it. Cheers are at least 3 minutes apart, snack breaks have at least 3 minutes
  between them, and the drums don't move.
- The five ties' targets are 40%, 50%, 60%, 70% and 80% of the autopilot's laps in that match,
  rounded up, and at least 1, so each can be reached. The target is shown before kickoff, and in
  place of the stars.
- **A tie ends at 90′, even if its target was reached early, unless it's one or two laps short while
  a wave has a dial. It then plays straight on into extra time, which ends the moment the target is
  reached, or else at 105′.** (`Game.is_over`)
- The fourth and fifth ties have no tips, and the button shows only "Stand" or "Resting…". The
  boredom warning, the captions and the sounds stay.
- **A *run* at a cup advances only when its next tie is finished with the target reached. The first
  tie that's lost is replayed, and a second loss ends the run.** (`Career.finish`, `Run.next_tie`)
- **Each kickoff gets one result at most, and no later play changes it or takes it back. A forfeited
  tie is a loss. No run starts while another is going.** (`Career`) A run can be given up after
  confirming.
- **Each cup keeps its best total of laps over the five winning matches. Only winning that cup sets
  it, and no win lowers it.** (`Career.finish`)

### Saving

- Best scores, the run and the totals are kept in the browser. They survive a reload, and even the
  browser's being killed.
- Once a tie kicks off, leaving, reloading or closing the page forfeits it. So does opening the game
  in another tab, since a page can't tell a tie that was abandoned from one that's being played
  elsewhere. A tab that's already open says that the tie has kicked off, and can't play it as well.
- After a crash, the menu may say that a tie has kicked off in another tab, though none is open.
  "Count it as lost" settles it.
- A saved run's tie doesn't kick off while the browser has no room to record it, since a reload
  could then take back a loss. If storage fills during a tie, the page says that it couldn't save,
  and a reload then turns even a win into a loss.

### The screen

- The timeline shows a match's goals and snack breaks in advance. For the 3 seconds before a cheer
  or a snack break, the stands that it will affect are outlined, and a sign beside them says which
  it is, as in "Goal in 3". The signs don't cover each other.
- Those signs, the dials' numbers and "YOU" are at least 10 pixels in any window. Neither picture is
  stretched, and the close-up's names are clear of its bars.
- The smallest window that the game is meant for is 320 by 568 pixels, either way up. The stadium
  and the button are in sight from there up, though a dialog may have to be scrolled. Anything
  smaller may be cramped.
- The boredom warning fits on the button without moving it. It and its caption are in live regions,
  for a screen reader.
- A result's buttons are off for three quarters of a second after the whistle, in single matches and
  ties, so a last tap or key doesn't dismiss it. Escape does nothing until then, and nor does one
  that's still held. A fresh one goes to the menu.

## The code

The tests need Chromium. These commands check the game and build it:

    stet prove             # proves the claims
    stet test --scripts    # runs the tests, and the script in test/
    stet release           # writes the site to site/dist

The code is all in site/src. Each name below is a .stet file, and any tests of it are in the .tests
file of the same name.

| Part | Files |
|-|-|
| The rules of a match | seats, stadium, venues, crowd, trail, waves, feeding, boredom, button, game, best_laps |
| The Cup's rules | cups, fixtures, targets, run, career |
| What the proofs hold them to | fairness, chain, scoring, meeting_spec, energy_spec, button_spec, game_spec, press_counts |
| Reading the game | advice, coach, news, captions, autopilot |
| State | session, records, cup_records, sound |
| Views | app, menu, cup_menu, run_summary, scoreboard, controls, dialogs |
| The two pictures | overview, close_up |
| What draws them | backdrop, bowl, stands, footballers, markers, forecasts, effects, figure, sprites, looks, paint |

The tests share three files of helpers. helpers.tests plays a crowd or a match, stories.tests
records what a match tells the player, and playing.tests drives the page.

The specs, the tests' two `Model` types and the referee in fairness.tests may look like copies of
the code that they check. Keep them apart from it, with their own numbers, or one slip would change
both.

The autopilot's laps are written down in targets.stet. So a change to the crowd or the autopilot
fails targets.tests until they're brought up to date.

The page uses Stet's look, icons, tabs and dialogs. It leaves out widgets/shortcuts, since its few
keys need no palette or help sheet, and widgets/toasts, since a caption has to appear where the
thing happened. It leaves out extra/data_table too, since a run's results and the cups won are
one-line lists in a fixed order, with nothing to sort or filter.
