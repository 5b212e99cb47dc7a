@import "stet/look";

@palette { color: #a81c48 }

:root {
  --ink: #2b1b3a;
  --paper: #fffdf6;
  --wine: #a81c48;
  --gold: #fbb917;
  --highlighter: #ffe53d;
  --wobbly: 18px 7px 16px 8px / 8px 16px 7px 18px;
  --font-sans: "Chalkboard SE", "Comic Sans MS", "Comic Neue", ui-rounded, system-ui, sans-serif;
  --font-heading: var(--font-sans);
  --font-size: 14px;
}

body {
  background: repeating-linear-gradient(132deg, #4a1233 0 15px, #420f2e 15px 19px, #501538 19px 37px);
}

/* The salon is as large as the window allows, with the programme beside it. */
main {
  display: flex;
  gap: 14px;
  justify-content: center;
  align-items: center;
  height: 100dvh;
  padding: 14px;
  color: var(--ink);
  background: none;
}

#salon {
  display: block;
  width: 100%;
  height: auto;
  aspect-ratio: 1600 / 1136;
  border-radius: 8px;
  box-shadow: 0 0 0 3px var(--ink), 0 0 0 6px var(--gold);
  user-select: none;

  &.stacked { aspect-ratio: 960 / 1940; }
}

.stage {
  flex: 0 1 calc((100dvh - 84px) * 1600 / 1136);
  min-width: 0;
}

.programme {
  display: flex;
  flex: 0 0 300px;
  flex-direction: column;
  min-width: 0;
  height: 100%;
  border: 3px solid var(--ink);
  border-radius: var(--wobbly);
  background: var(--paper);
}

h1 canvas {
  display: block;
  width: 280px;
  height: auto;
  margin: 6px auto 0;
}

@media (max-width: 980px) {
  main { flex-direction: column; height: auto; padding: 8px; }
  .stage, .programme { flex: none; width: 100%; }
}
