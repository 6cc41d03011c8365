@import "stet/look";

@palette { color: #ffd23f; gray: cool }

:root {
  --font-size: 16px;
  --radius: 10px;
  --gold: #ffd23f;
  --night: #0d1220;
  --panel: #131a2c;
  --edge: #2b3552;
  --faint: #a9b3cc;
  background: var(--night);
}

/* The frame */

.game {
  display: grid;
  grid-template: auto minmax(0, 1fr) auto / minmax(0, 1fr);
  height: 100dvh;
  color: #f3f5fa;
  background: var(--night);
}

:is(.scoreboard, .laps, .controls, .menu) :where(h1, p) { margin: 0 }

.stage {
  display: grid;
  grid-template: minmax(0, 1fr) clamp(84px, 20dvh, 220px) / minmax(0, 1fr);
  min-height: 0;
  touch-action: manipulation;
  user-select: none;
}

.from-above {
  position: relative;
  padding: 4px 0 8px;
  background: radial-gradient(ellipse at 50% 45%, var(--sky-near) 25%, var(--sky-far));
}

.sky-puddle_lane { --sky-near: #3f7f8f; --sky-far: #16384d }
.sky-harbor_park { --sky-near: #c9694f; --sky-far: #3b2350 }
.sky-tunnel_road { --sky-near: #2d3f66; --sky-far: #0d1426 }
.sky-the_cauldron { --sky-near: #8a2a1f; --sky-far: #1a0a12 }
.sky-glacier_bowl { --sky-near: #6f93b3; --sky-far: #1c3350 }

canvas {
  display: block;
  width: 100%;
  height: 100%;
}

/* The scoreboard */

.scoreboard {
  display: grid;
  grid-template-columns: 11rem 1fr auto;
  align-items: center;
  gap: 0 1.5rem;
  padding: 0.4rem 1rem;
}

.fixture h1 { font-size: 1.05rem }
.fixture p { color: var(--faint); font-size: 0.875rem; white-space: nowrap }
#clock { display: inline-block; width: 2.2em; color: var(--gold); font-weight: 700 }

.timeline {
  position: relative;
  height: 6px;
  margin: 17px 0;
  border-radius: 3px;
  background: var(--edge);
}

.timeline > div { position: absolute; top: 50%; display: grid; place-items: center }
.timeline .past { filter: brightness(0.5) }
.played { height: 6px; translate: 0 -50%; border-radius: 3px; background: var(--gold); transition: width 1s linear }
.snack { height: 22px; translate: 0 -50%; border-radius: 6px; color: #ffd9ae; background: rgb(190 115 40 / 0.6) }
.cheer { width: 26px; height: 26px; translate: -50% -50%; border-radius: 50%; color: #fff; background: #c93b4b }
.drums { background: #5d55c9 }
.timeline > .snack { justify-items: start; padding-left: 4px }

.laps {
  position: absolute;
  top: 0.75rem;
  left: 1rem;
  display: grid;
  justify-items: start;
  font-weight: 600;
  text-shadow: 0 2px 8px rgb(0 0 0 / 0.6);
}

#laps {
  display: inline-block;
  margin-right: 0.1em;
  color: var(--gold);
  font-size: clamp(2.5rem, 10dvh, 5.5rem);
  font-weight: 900;
  line-height: 1;
  animation: pop 0.5s ease-out;
}

.laps small { color: inherit; font-weight: 400 }
#target.reached { color: #52ec94 }

/* This lies on the pitch, where it hides none of the crowd. */
#extra-time { position: absolute; inset: 0; display: grid; place-items: center; margin: 0; pointer-events: none }

#extra-time strong {
  padding: 0.1em 0.7em;
  border-radius: 1em;
  color: var(--night);
  background: var(--gold);
  font-size: clamp(0.9rem, 3.5vmin, 1.75rem);
  font-weight: 900;
  animation: pop 0.5s ease-out;
}

.stars { display: inline-flex; gap: 0.1em; color: rgb(255 255 255 / 0.45) }
.stars span { display: flex }
.stars .won { color: var(--gold) }
.stars .won svg { fill: currentColor }

@keyframes pop { from { scale: 1.6; color: #fff } }

/* The button */

.controls {
  display: grid;
  grid-template-columns: 1fr 17rem 1fr;
  align-items: center;
  gap: 0.5rem 1.5rem;
  padding: 0.6rem 1rem 0.9rem;
}

.tip { justify-self: end; max-width: 27rem; font-size: 0.95rem; line-height: 1.3; text-align: right }
.keys { color: var(--faint); font-size: 0.875rem }

#stand {
  display: grid;
  place-content: center;
  justify-items: center;
  gap: 0;
  height: 3.6rem;
  border-radius: 1.8rem;
  color: var(--night);
  background: var(--face);
  box-shadow: 0 4px 0 color-mix(in srgb, var(--face) 55%, black), 0 0 2rem var(--halo, transparent);
  font-size: 1.5rem;
  font-weight: 900;
  touch-action: manipulation;
  user-select: none;
}

#cue { line-height: 1.1 }
#warning { color: inherit; font-size: clamp(0.7rem, 1.5vw, 0.85rem); font-weight: 700; line-height: 1.1 }
#stand:active { translate: 0 3px }
#stand.tone-plain { --face: #eef1f8 }
#stand.tone-waiting { --face: #2c3d73; color: #c3d1ff }
#stand.tone-warning { --face: #6b5620; color: #ffe9a3 }
#stand.tone-launch { --face: #52ec94; --halo: #52ec94 }
#stand.tone-feed { --face: var(--gold); --halo: var(--gold) }

/* The menu */

.game.in-menu { grid-template: minmax(0, 1fr) / 23rem minmax(0, 1fr) }

.menu {
  display: grid;
  grid-auto-rows: max-content;
  align-content: safe center;
  gap: 1rem;
  padding: 1.5rem;
  overflow-y: auto;
}

.menu h1 { font-size: 2.1rem; font-weight: 900; line-height: 0.95; letter-spacing: -0.02em }
.menu h1 em { display: block; color: var(--gold); font-size: 2.1em; font-style: normal }
.menu hgroup p { margin-top: 0.6rem; color: var(--faint) }
.menu .row { justify-content: center }
.blurb { min-height: 6em; font-size: 0.95rem; line-height: 1.45 }
.kick-off { height: 3.25rem; border-radius: 2rem; font-size: 1.25rem; font-weight: 800 }

.venues { display: grid; gap: 0.4rem }

.venue {
  display: grid;
  grid-template-columns: auto 1fr auto auto;
  align-items: center;
  gap: 0.6rem;
  padding: 0.55rem 0.75rem;
  border: 2px solid transparent;
  border-radius: var(--radius);
  background: var(--panel);
  text-align: left;
}

.venue::before {
  content: "";
  width: 1.8rem;
  height: 1.25rem;
  border: 4px solid var(--sky-near);
  border-radius: 45%;
  background: #3f9b4f;
}

.venue:hover { border-color: var(--edge) }
.venue[aria-pressed="true"] { border-color: var(--gold) }

/* The Cup */

.menu [role="tab"] { flex: 1; justify-content: center }
.menu [role="tabpanel"] { display: grid; grid-template-columns: minmax(0, 1fr); align-content: start; gap: inherit; margin: 0; padding: 0 }
.menu :is(h2, h3, .list) { margin: 0 }

.cup-picker { display: grid; grid-template-columns: minmax(0, 1fr) auto; align-items: end; gap: 0.4rem 0.6rem }
.cup-picker button { align-self: end }
#cup-mistake { grid-column: 1 / -1; font-size: 0.875rem }

.results li { justify-content: space-between; min-height: 0; padding: 0.3rem 0; text-align: left }
.results small { display: inline; color: var(--faint); white-space: nowrap }
.results strong { white-space: nowrap }

.next-tie { display: grid; gap: 0.35rem; padding: 0.75rem; border-radius: var(--radius); background: var(--panel) }
.next-tie h3 { font-size: 1rem; outline: none }
#next-target strong { color: var(--gold); font-size: 1.25rem }

/* The dialogs */

dialog { color: #f3f5fa; background: var(--panel) }
dialog h2 { outline: none }

.moves { display: grid; grid-template-columns: auto 1fr; gap: 0.75rem 1rem; margin: 1rem 0 }
.moves dt { color: var(--gold); font-size: 1rem; font-weight: 800 }
.moves dd { margin: 0 }
.moves .launch { color: #52ec94 }
.moves .rescue { color: #ff8f8f }
.tired { color: #86a6ff }

.full-time { text-align: center }
.full-time .stars { justify-content: center; font-size: 2.5rem }
.full-time footer { justify-content: center }
#result { color: var(--gold); font-size: 4rem; font-weight: 900; line-height: 1 }

/* With no room beside the stadium, the laps go above it. */
@media (max-aspect-ratio: 13/10) {
  .from-above { display: grid; grid-template: auto minmax(0, 1fr) / minmax(0, 1fr) }
  .from-above canvas, #extra-time { grid-row: 2 }
  .laps { position: static; grid-row: 1; display: flex; align-items: baseline; gap: 0.75rem; padding: 0.25rem 1rem 0 }
  .laps p { margin-right: auto }
  #laps { font-size: 3rem }
}

/* The menu is centered, so its tabs would jump about if the panels differed much in height. */
@media (min-width: 721px) {
  .menu [role="tabpanel"] { min-height: 26.5rem }
}

@media (max-height: 780px) {
  .menu h1 em { display: inline; font-size: 1em }
}

@media (max-height: 480px) {
  .full-time:has(.results) { padding-block: 0.75rem; font-size: 0.875rem }
  .full-time:has(.results) #result { display: none }
  .full-time .results li { padding: 0 }
  .scoreboard { padding-block: 0 }
  .controls { padding-block: 0.3rem 0.5rem }
  .tip { font-size: 0.8rem }
  #stand { height: 2.75rem }
}

@media (max-width: 720px) {
  .game.in-menu { grid-template: auto auto / minmax(0, 1fr); height: auto }
  .in-menu .stage { order: -1; grid-template-rows: 58vw 96px }
  .venues { grid-template-columns: repeat(5, minmax(0, 1fr)); gap: 0.25rem }
  .venue { grid-template: auto 1fr 1.2em auto / minmax(0, 1fr); justify-items: center; gap: 0.1rem; padding: 0.5rem 0; font-size: 0.75rem; text-align: center }
  .venue strong { width: min-content; line-height: 1.15 }
  .menu { gap: 0.75rem; padding: 1rem; overflow: visible }
  .blurb { min-height: 4.4em }
  .menu h1 em { display: inline; font-size: 1em }
  .scoreboard { grid-template-columns: auto 1fr auto; column-gap: 1rem }
  .cheer { width: 22px; height: 22px }
  .controls { grid-template-columns: 1fr 11rem; column-gap: 1rem }
  .tip { align-content: center; min-height: 3.9em }
  .keys { display: none }
}

/* A narrow window stacks the scoreboard and the controls, unless it's too short to spare the room. */
@media (max-width: 479px), (max-width: 720px) and (min-height: 621px) {
  .scoreboard { grid-template-columns: 1fr auto }
  .timeline { grid-area: 2 / 1 / auto / -1 }
  .controls { grid-template-columns: 1fr }
  .tip { justify-self: center; text-align: center }
  #stand { height: 4.5rem; border-radius: 2.25rem }
  #warning { font-size: 0.85rem }
}

@media (prefers-reduced-motion: reduce) {
  #laps, #extra-time strong { animation: none }
}
