@import "stet/look";

@palette { color: #35c2b4; gray: cool }

:root {
  --font-size: 14px;
  --night: #0a1420;
  --panel: rgb(10 20 32 / 0.84);
  --rule: #1f3143;
  --ink: #e6eef4;
  --faint: #94a9ba;
  --lamp: #ffc85a;
  --water: #4fd6c4;
  --short: #c2362f;
  color-scheme: dark;
}

html, body { height: 100%; margin: 0; overflow: hidden; background: var(--night); }

main {
  display: grid;
  grid-template: minmax(0, 1fr) auto / minmax(0, 1fr);
  height: 100dvh;
  color: var(--ink);
  font-variant-numeric: tabular-nums;
}

/* The map */

.stage { position: relative; overflow: hidden; user-select: none; }
.stage canvas { position: absolute; inset: 0; width: 100%; height: 100%; touch-action: none; }
.stage canvas:focus-visible { outline-offset: -2px; }
.no-gpu { position: absolute; inset: 45% 0 auto; text-align: center; }
.toasts { --toasts-inset: 3.5rem 1rem auto auto; }

.key-pointer {
  position: absolute;
  z-index: 3;
  width: 16px;
  height: 16px;
  border: 2px solid white;
  border-radius: 3px;
  box-shadow: 0 0 0 2px var(--night);
  translate: -50% -50%;
  rotate: 45deg;
  pointer-events: none;
}

canvas:not(:focus) + .key-pointer { display: none; }

.advice {
  position: absolute;
  inset: 10px 10px auto;
  width: fit-content;
  margin: 0 auto;
  padding: 4px 14px;
  border-radius: 15px;
  background: var(--panel);
  text-align: center;
  pointer-events: none;
}

/* label_spots.stet allows for the sizes of the labels, the advice and the ringed parcel's card. */
main .tag {
  position: absolute;
  z-index: 1;
  display: grid;
  width: auto;
  min-height: 0;
  padding: 2px 6px;
  gap: 0;
  border-radius: 6px;
  background: var(--panel);
  font-size: 11px;
  font-weight: 600;
  line-height: 1.15;
  text-align: center;
  white-space: nowrap;
}

.tag small { color: var(--lamp); font-size: 10px; font-weight: 400; }
main .tag.short { background: var(--short); }
.tag svg { width: 1em; height: 1em; margin-right: 2px; vertical-align: -0.12em; }
main .tag[aria-pressed="true"] { outline: 1px solid var(--ink); }

.corner {
  position: absolute;
  right: 10px;
  bottom: 10px;
  display: grid;
  gap: 4px;
  width: 222px;
  padding: 9px 12px;
  border-radius: 10px;
  background: var(--panel);
  font-size: 12px;
}

.corner p, .corner ol, .corner li { margin: 0; padding: 0; list-style: none; }
.corner small { color: var(--faint); font-size: inherit; }
.corner h2 { align-items: center; }
.corner .row { --gap: 6px; margin-top: 4px; }

/* A dam's name and buttons always show, and if there's no room for the rest, that scrolls. */
.dam { z-index: 2; grid-template-rows: auto minmax(0, 1fr) auto; max-height: calc(100% - 8px); }
.dam .facts { display: grid; gap: inherit; overflow-y: auto; }
.dam .short { color: #ff9a90; font-weight: 600; }
.journey { pointer-events: none; }
.journey p { color: var(--water); }

/* The dock */

.dock-frame { display: flex; border-top: 1px solid var(--rule); background: var(--night); }
main .arrow { display: none; flex: none; place-content: center; width: 22px; padding: 0; border-radius: 0; background: var(--rule); color: var(--lamp); }
main .arrow.spent { background: none; color: var(--rule); }

@media (max-width: 1099px), (max-height: 520px) and (max-width: 1319px) {
  main .arrow { display: grid; }
}

.dock {
  flex: 1;
  display: grid;
  grid-template-columns: 290px minmax(270px, 384fr) minmax(310px, 434fr) 230px;
  overflow-x: auto;
}

@media (prefers-reduced-motion: no-preference) {
  .dock { scroll-behavior: smooth; }
}

.dock section { display: flex; flex-direction: column; justify-content: space-between; gap: 4px; padding: 10px 16px; }
.dock section + section { border-left: 1px solid var(--rule); }
.dock p, .dock dl, .dock ol, .dock dd { margin: 0; padding: 0; }
h1 { margin: 0; font: 500 19px/1.3 Georgia, "Times New Roman", serif; letter-spacing: 0; white-space: nowrap; }
h1 em { color: var(--lamp); }
.dock h2, .corner h2 { display: flex; justify-content: space-between; gap: 8px; margin: 0; font-size: 12px; font-weight: 600; white-space: nowrap; }
h2 small { color: var(--faint); font-size: inherit; font-weight: 400; }

.dock .heading { display: grid; grid-template-columns: auto auto; align-content: space-between; align-items: center; }
.heading h1, .heading .row, .people { grid-column: 1 / -1; }
.heading .row { --gap: 6px; flex-wrap: nowrap; }
.heading time { flex: 1; font-size: 17px; white-space: nowrap; }
.people { color: var(--faint); font-size: 12px; }
.people strong { color: var(--ink); font-size: 15px; }
.open-book { justify-self: start; }

/* While it's on, the dock's edge is lit too, since the switch may be scrolled out of view. */
main .spend { display: flex; align-items: center; gap: 6px; min-height: 28px; padding: 0 8px 0 6px; border-radius: 8px; font-size: 12px; font-weight: 600; white-space: nowrap; cursor: pointer; }
main .spend input { flex: none; margin: 0; }
.spending .spend { outline: 1px solid var(--lamp); background: rgb(255 200 90 / 0.16); color: var(--lamp); }
.spending .spend input { background-color: var(--lamp); }
.dock-frame.spending { position: relative; border-top-color: var(--lamp); box-shadow: 0 -2px var(--lamp); }

.power, .releases { width: 100%; height: 112px; margin-block: auto; }
.power { height: auto; max-height: 96px; }
.demand { fill: #6e2f38; }
.supply { fill: var(--lamp); }
.cause-few_turbines { --cause: #ff5a52; }
.cause-empty_lakes { --cause: #dcc4ff; }
.cause-water_saved { --cause: #3d7fd0; }
.power [class^="cause-"] { fill: var(--cause); }
.used { fill: var(--water); }
.releases .short { fill: var(--short); }
.spilled { fill: white; }
.releases line { stroke: var(--lamp); stroke-opacity: 0.55; stroke-width: 0.8; }
.meal, .name { fill: var(--faint); font-size: 11px; text-anchor: middle; }
.name { fill: var(--ink); text-anchor: end; }
.name.chosen { fill: var(--lamp); }

.dock .booked { gap: 2px; padding-bottom: 6px; }
.key { display: flex; justify-content: space-between; gap: 0 6px; font-size: 12px; line-height: 1.2; white-space: nowrap; }
.key div { display: flex; flex-direction: column-reverse; }
.key dt, .key small { color: var(--faint); font-size: 11px; font-weight: 400; }
.key small { font-size: 10px; }
.key dd::before, .help [class^="cause-"]::before { content: ""; display: inline-block; width: 8px; height: 8px; margin-right: 3px; border-radius: 2px; background: var(--cause); }
.remedy { min-height: 1lh; color: var(--lamp); font-size: 12px; font-weight: 600; line-height: 1.3; white-space: nowrap; }

.ledger dl, .turns { display: flex; justify-content: space-between; list-style: none; }
.ledger dl div { display: flex; flex-direction: column-reverse; }
.ledger dd { font-size: 16px; line-height: 1.2; }
.ledger dt, .turns { color: var(--faint); font-size: 12px; font-weight: 400; }
.turns li { margin: 0; }
.dot { display: inline-block; width: 9px; height: 9px; margin-right: 4px; border-radius: 50%; }

.help { width: 34rem; background: var(--night); }
.help h2 { outline: none; }
.help h3 { font-size: 15px; }
.help p { color: inherit; }

.book { width: 62rem; background: var(--night); }
.book[open] { display: flex; flex-direction: column; gap: 8px; }
.book > * { margin-block: 0; }
.book h2 { display: flex; justify-content: space-between; }
.book .days { min-height: 0; overflow: auto; }
.book tr { --row-background: var(--night); }
.book th { background: var(--night); line-height: 1.2; white-space: normal; }

/* On a small screen, the dock is swiped sideways and the story keeps to its last line.
   label_spots.stet allows for these sizes too. */

@media (max-width: 700px), (max-height: 520px) {
  .dock { grid-template-columns: 290px 290px 330px 230px; scroll-snap-type: x mandatory; }
  .dock section { padding-block: 6px; scroll-snap-align: start; }
  .power, .releases { height: 78px; }
  .advice { inset: 4px 4px auto; padding: 2px 10px; font-size: 12px; }
  .corner { inset: auto auto 4px 4px; padding: 5px 8px; }
  .dam { gap: 1px; padding-top: 0; background: var(--night); line-height: 1.3; }
  .dam .row button { padding-inline: 8px; font-size: inherit; }
  .journey { inset: auto 4px 4px auto; width: auto; gap: 0; font-size: 11px; }
  .journey h2 small, .journey li:not(:last-child), .tag small { display: none; }
  main .tag { padding: 1px 4px; font-size: 10px; }
}

/* A low window has no height to spare, so the key goes beside its chart. */

@media (max-height: 520px), (max-width: 700px) and (max-height: 600px), (max-width: 700px) and (min-aspect-ratio: 3 / 5) {
  .dock { grid-template-columns: 290px 470px 330px 230px; }
  .dock .booked { display: grid; grid-template: auto 1fr / 258px 1fr; grid-auto-flow: column; gap: 4px 12px; }
  .key { flex-direction: column; justify-content: space-evenly; scroll-margin: 12px; scroll-snap-align: start; }
  .key div { flex-direction: row-reverse; justify-content: start; align-items: baseline; gap: 5px; }
  .remedy { grid-area: 1 / 2; align-self: center; }
  .heading { position: relative; }
  .open-book { position: absolute; top: 4px; right: 14px; padding-inline: 6px; }
  .open-book span { display: none; }
  .people { grid-column: 1; line-height: 1; }
  .people span { display: block; white-space: nowrap; }
  main .spend { width: 104px; min-height: 30px; line-height: 1.1; white-space: normal; }
}

/* There a dam's card may reach the top of the map, so the advice and the toasts keep to its right. */

@media (max-height: 520px) and (min-width: 480px) and (orientation: landscape) {
  .dam ~ .advice { left: 230px; }
  .toasts { max-width: calc(100vw - 250px); }
}

@media (max-width: 700px) and (orientation: portrait) {
  .stage { margin-top: 42px; overflow: visible; }
  .advice { inset: -42px 0 auto; display: grid; place-content: center; width: auto; height: 42px; background: none; }
  .journey { inset: auto auto 4px 4px; }
}
