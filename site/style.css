@import "stet/look";

@palette { color: #a81c48 }

:root {
  --ink: #2b1b3a;
  --paper: #fffdf6;
  --wine: #a81c48;
  --gold: #fbb917;
  --highlighter: #ffe53d;
  --wobbly: 18px 7px 16px 8px / 8px 16px 7px 18px;
  --font-sans: "Chalkboard SE", "Comic Sans MS", "Comic Neue", ui-rounded, system-ui, sans-serif;
  --font-heading: var(--font-sans);
  --font-size: 14px;
}

body {
  background: repeating-linear-gradient(132deg, #4a1233 0 15px, #420f2e 15px 19px, #501538 19px 37px);
}

/* The salon is as large as the window allows, with the programme beside it. */
main {
  display: flex;
  gap: 14px;
  justify-content: center;
  align-items: center;
  height: 100dvh;
  padding: 14px;
  color: var(--ink);
  background: none;
}

#salon {
  display: block;
  width: 100%;
  height: auto;
  aspect-ratio: 1600 / 1136;
  border-radius: 8px;
  box-shadow: 0 0 0 3px var(--ink), 0 0 0 6px var(--gold);
  user-select: none;

  &.pointing { cursor: pointer; }
  &.carrying { cursor: grabbing; }
  &.stacked { aspect-ratio: 960 / 1940; }
}

.stage {
  position: relative;
  flex: 0 1 calc((100dvh - 84px) * 1600 / 1136);
  min-width: 0;
}

.programme {
  display: flex;
  flex: 0 0 300px;
  flex-direction: column;
  min-width: 0;
  height: 100%;
  border: 3px solid var(--ink);
  border-radius: var(--wobbly);
  background: var(--paper);
}

h1 canvas {
  display: block;
  width: 280px;
  height: auto;
  margin: 6px auto 0;
}

h2 {
  display: flex;
  justify-content: space-between;
  align-items: baseline;
  color: var(--wine);
  font-size: 17px;
  font-weight: 800;

  small { color: var(--ink); font-weight: 400; }
}

button:not(.entry, [role="tab"]), select {
  border: 2.5px solid var(--ink);
  border-radius: var(--wobbly);
  background-color: var(--paper);
  color: var(--ink);
  font-weight: 700;

  &:hover:enabled { background-color: #ffefc2; }
  &[aria-pressed="true"]:enabled, &.primary:enabled { background-color: var(--highlighter); }
}

.transport {
  display: flex;
  flex-wrap: wrap;
  gap: 10px;
  justify-content: center;
  margin-top: 18px;

  .pause { width: 7em; }
}

.programme [role="tablist"] { flex: none; gap: 0; justify-content: space-evenly; border-bottom: 3px solid var(--ink); }
.programme [role="tab"] { font-size: 15px; font-weight: 700; }

.programme [role="tabpanel"] {
  display: flex;
  flex: 1;
  flex-direction: column;
  min-height: 0;
  margin: 0;
  padding: 0;
}

.panel {
  display: grid;
  flex: 1;
  grid-template-columns: minmax(0, 1fr);
  gap: 12px;
  align-content: start;
  padding: 12px;
  overflow-y: auto;

  ol { margin: 0; padding: 0; list-style: none; }
  li, h2, p { margin: 0; }
}

/* An entry is a doodle with its words beside it. */
.entry {
  display: grid;
  grid-template-columns: 84px 1fr;
  gap: 8px;
  align-items: center;
  width: 100%;
  padding: 4px;
  border-radius: var(--wobbly);
  line-height: 1.25;
  text-align: start;
}

@media (hover: hover) { button.entry:hover { background: #ffefc2; } }
button.entry[aria-pressed="true"] { background: #ffefc2; box-shadow: inset 0 0 0 3px #8444cf; }

/* It's as wide for "Pin it" as for "Unpin it", so nothing moves when it's pressed. */
button.pin { flex: none; width: 5.4em; padding-inline: 0; font-size: 12px; }
.happenings li { display: grid; position: relative; grid-template-columns: minmax(0, 1fr) auto; gap: 2px; align-items: center; }
.happenings .entry { grid-template-columns: 72px 1fr; gap: 6px; }
.drawing-pin { position: absolute; top: calc(50% - 36px); left: 20px; width: 26px; height: auto; pointer-events: none; }

/* The thread that runs from one culprit to the next. */
.panel .repeaters {
  margin: 2px 0 2px 40px;
  padding: 2px 0 2px 10px;
  border-inline-start: 4px dotted #8444cf;
  color: #595577;
  font-size: 11px;
  font-style: italic;
  line-height: 1.3;
}

.buttons {
  display: flex;
  gap: 6px;

  > * { flex: 1 1 auto; min-width: 0; padding-inline-start: 6px; }
  > button { flex-shrink: 0; padding-inline-end: 6px; }
}

/* These stay in reach while a trace's list scrolls under them. */
.in-reach { position: sticky; top: -12px; z-index: 1; margin-block: -6px; padding-block: 6px; background: var(--paper); }
.in-reach > button { min-height: 38px; padding: 0 5px; font-size: 13px; line-height: 1; }
.in-reach > :nth-child(2) { flex-shrink: 1; white-space: normal; }
.tracing .panel { scroll-padding-block: 56px 4px; }

.mention {
  display: grid;
  grid-template-columns: auto 1fr auto 1.25fr;
  gap: 6px 4px;
  align-items: center;
  text-align: end;

  select { min-width: 0; padding-inline: 6px 26px; font-size: 13px; }
  button { grid-column: span 2; width: 100%; }
}

.customer { min-height: 116px; }
.habit { font-weight: 700; }
.doodle { width: 100%; height: auto; }
.said { display: block; font-weight: 700; }
mark { padding: 0 2px; background: var(--highlighter); color: inherit; }
.blame { display: block; margin-top: 2px; color: #595577; font-size: 12px; }

/* It hangs at the top of the window. Its margin is a share of the salon's width. */
.invitation {
  display: grid;
  position: absolute;
  inset: 0 0 auto;
  gap: 6px;
  width: 250px;
  margin: 11% auto 0;
  padding: 8px 10px;
  border: 3px solid var(--ink);
  border-radius: var(--wobbly);
  background: var(--paper);
  line-height: 1.25;
  text-align: center;

  p { margin: 0; }
}

.wishes > li { display: grid; gap: 4px; padding-block: 8px 12px; border-top: 3px dotted var(--gold); }
.won { display: grid; grid-template-columns: 36px 1fr; gap: 8px; align-items: center; font-size: 12px; }
.won canvas { width: 100%; height: auto; }
.moves { margin: 0; padding-inline-start: 1.2em; }
.terms { color: #595577; font-size: 12px; }

/* The salon gives up some room to the wish that hangs over it. */
@media (min-width: 981px) {
  .wishing {
    .stage {
      display: flex;
      flex-basis: max((100dvh - 184px) * 1600 / 1136, 820px);
      flex-direction: column;
      justify-content: center;
      height: 100%;

      > [role="img"] { min-height: 0; aspect-ratio: 1600 / 1136; container-type: size; }
    }

    #salon { width: min(100cqw, 100cqh * 1600 / 1136); margin-inline: auto; }
  }
}

.playbill {
  display: grid;
  grid-template: "doodle billing buttons" auto "doodle note note" 2.5em / 100px minmax(0, 1fr) auto;
  gap: 0 10px;
  align-items: center;
  margin-bottom: 14px;
  padding: 4px 10px 0;
  border: 3px solid var(--ink);
  border-radius: var(--wobbly);
  background: var(--paper);
  line-height: 1.2;

  .doodle { grid-area: doodle; }
  .buttons { grid-area: buttons; }
}

.billing { display: grid; grid-area: billing; grid-template-columns: auto 1fr; gap: 0 12px; align-items: baseline; margin: 0; }
#moves-left { color: var(--wine); white-space: nowrap; }
#wished { grid-column: span 2; font-size: 16px; }
#note { grid-area: note; margin: 0; font-size: 13px; }
#tell { width: 5em; }

/* A refusal hangs in the window, where it covers no chair. Only the latest is shown. */
.toasts {
  --toasts-inset: max(30dvh, 110px) var(--beside-salon, 0px) auto 0;
  width: 270px;
  margin-inline: auto;

  .toast:has(~ .toast) { display: none; }
}

@media (min-width: 981px) { .toasts { --beside-salon: 314px; } }

@media (max-width: 980px) {
  main { flex-direction: column; height: auto; padding: 8px; }
  .stage, .programme { flex: none; width: 100%; }
  .programme { height: 90dvh; }

  /* A card or a trace is opened by a tap on the salon, so it has to rise into view. */
  .programme.raised {
    position: sticky;
    bottom: 0;
    height: 40dvh;

    h1 { display: none; }
  }

  .playbill { position: sticky; top: 0; z-index: 1; }

  /* A trace runs all over the salon. So that shrinks to fit beside the list, and the page can't scroll. */
  .tracing {
    height: 100dvh;

    .playbill { display: none; }

    .stage {
      display: flex;
      flex: 1;
      flex-direction: column;
      gap: 14px;
      justify-content: center;
      align-items: center;
      align-self: stretch;
      container-type: size;
    }

    #salon { width: min(100cqw, (100cqh - 58px) * 1600 / 1136); }
    .transport { margin: 0; }
    .programme.raised { height: max(27dvh, 170px); }
    .programme [role="tablist"] { display: none; }
    .panel { gap: 6px; font-size: 13px; }
    h2 { font-size: 15px; }
  }
}

@media (max-width: 980px) and (orientation: landscape) {
  .tracing {
    flex-direction: row;

    .programme.raised { width: 270px; height: 100%; }
  }
}

.welcome { display: none; }

@media (max-width: 640px) {
  /* The salon gives up a little width to fit the buttons under it. If that's not enough, they float. */
  #salon { width: clamp(92%, (100svh - 76px) * 960 / 1940, 100%); margin-inline: auto; }
  .transport { position: sticky; bottom: 8px; width: fit-content; margin: 14px auto 0; }
  .transport button { padding-inline: 8px; font-size: 14px; }

  .invitation { margin-top: 15%; font-size: 13px; }

  .welcome {
    display: block;
    position: absolute;
    inset: 0 10% auto;
    margin-top: 19%;
    padding: 0 10px 10px;
    border: 3px solid var(--ink);
    border-radius: var(--wobbly);
    background: var(--paper);
    line-height: 1.3;
    text-align: center;

    h1 canvas { width: 72%; }
    p { margin: 0; font-size: 3.5vw; }
  }

  .playbill {
    grid-template: "doodle billing" minmax(54px, auto) "note note" 3.1em "buttons buttons" auto / 76px minmax(0, 1fr);
    margin: 0;
    padding: 2px 8px 6px;

    button { min-height: 36px; height: 36px; font-size: 14px; }
  }

  .billing, .billing small { column-gap: 8px; font-size: 12px; }
  #wished { font-size: 14px; }
  #note { font-size: 12px; }
  .toasts { --beside-salon: 64px; }

  /* The salon shrinks to fit under the wish, and the other buttons go at its side. */
  .wishing:not(.tracing) {
    .stage { display: flex; flex-wrap: wrap; gap: 12px 10px; justify-content: center; align-items: start; container-type: inline-size; }
    .playbill { width: 100%; }
    #salon { width: min(100cqw - 66px, max((100svh - 186px) * 960 / 1940, 230px)); }
    .transport { position: static; width: 54px; margin: 0; }
  }

  /* In a trace, the tall floor plan leaves room at its side, and none below. */
  .tracing {
    .stage { flex-direction: row; }
    #salon { width: min(100cqw - 82px, 100cqh * 960 / 1940); }
    .transport { width: 68px; }
  }

  .tracing, .wishing {
    .transport button { flex-direction: column; width: 100%; height: auto; padding: 8px 2px; font-size: 13px; white-space: normal; }
  }
}
