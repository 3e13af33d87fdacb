@import "stet/look";

@palette { color: #12408a; buttons: ink }

/* Everything is white line on blue. The same blue is in drawing/painter.stet. */
:root {
  --paper: #12408a;
  --ink: #fff;
  --pale-ink: #c3d4f2;
  --rule: 1px solid #ffffff80;
  --radius: 0px;
  --font-sans: ui-monospace, "SF Mono", Menlo, Consolas, "Liberation Mono", monospace;
  --font-heading: var(--font-sans);
  --font-notes: "Iowan Old Style", Palatino, Georgia, "Liberation Serif", serif;
}

html, body { background: var(--paper); }
body { padding: 12px; }

h1, h2, dt { margin: 0; font-weight: 400; letter-spacing: 0.1em; text-transform: uppercase; }
h2 { font-size: 0.8rem; }
small, dt { color: var(--pale-ink); font-size: 0.68rem; }

/* Stet's own notices are outside the drawing, and aren't on blue. */
:where(.drawing) button {
  min-height: 2.5rem;
  border: var(--rule);
  background: transparent;
  box-shadow: none;
  color: var(--ink);
  font-size: 0.85rem;
  touch-action: manipulation;
  user-select: none;

  &.icon { width: 2.5rem; }
  &:hover:enabled { background: #ffffff22; }
  &:focus-visible { outline: 2px solid var(--ink); outline-offset: 2px; }
  &:is(.primary, [aria-pressed="true"]):enabled { background: var(--ink); color: var(--paper); }
}

kbd {
  border: 1px solid;
  background: none;
  box-shadow: none;
  color: inherit;
  font-size: 0.65rem;
  opacity: 0.8;
}

/* The sheet and its frame */

.drawing {
  display: grid;
  grid-template:
    "heading  heading" auto
    "board    margin" minmax(0, 1fr)
    "readout  margin" auto
    "controls margin" auto / minmax(0, 1fr) clamp(17rem, 22vw, 24rem);
  height: calc(100dvh - 24px);
  border: 2px solid var(--ink);
  outline: 1px solid #ffffff55;
  outline-offset: 4px;
  background: var(--paper);
  color: var(--ink);

  > header {
    grid-area: heading;
    display: flex;
    flex-wrap: wrap;
    align-items: center;
    gap: 0.5rem 1.5rem;
    padding: 0.6rem 1rem;
    border-bottom: var(--rule);

    h1 { flex: 1 1 15rem; }
    nav { display: flex; align-items: center; gap: 0.4rem; }
    h2 { display: grid; flex: 1; min-width: 13rem; font-size: 0.95rem; text-align: center; }
  }
}

.stencil {
  display: block;
  width: min(100%, 26rem);
  fill: none;
  stroke: currentColor;
  stroke-width: 1.25;
  stroke-linecap: round;
  stroke-linejoin: round;
}

.board {
  grid-area: board;
  position: relative;
  display: grid;
  place-items: center;
  margin: 0.5rem;
  container-type: size;

  &.over-handle { cursor: pointer; }
  canvas { display: block; width: min(100cqw, 100cqh * 1250 / 712); touch-action: manipulation; }
}

.stamp {
  position: absolute;
  top: 14%;
  left: 14%;
  display: grid;
  justify-items: center;
  gap: 1.7cqw;
  width: max(42cqw, 14rem);
  padding: 2.4cqw;
  border: 6px double var(--ink);
  background: var(--paper);
  text-align: center;
  rotate: -4deg;

  &.on-right { left: auto; right: 6%; }
  h2 { font-size: max(4.6cqw, 1.3rem); font-weight: 700; line-height: 1; }
  p { margin: 0; font: italic max(1.9cqw, 0.85rem) / 1.25 var(--font-notes); }

  @media (prefers-reduced-motion: no-preference) { animation: stamp 0.22s ease-in; }
}

@keyframes stamp {
  from { opacity: 0; scale: 1.6; }
}

.readout {
  grid-area: readout;
  min-height: 2rem;
  margin: 0;
  padding: 0 1rem;
  font-size: 0.9rem;
  text-align: center;
}

.controls {
  grid-area: controls;
  display: flex;
  flex-wrap: wrap;
  justify-content: space-between;
  gap: 0.5rem;
  padding: 0.6rem 1rem;
  border-top: var(--rule);

  .sail { touch-action: none; }
  .hold { min-width: 7.8rem; }
}

.group { display: flex; align-items: center; gap: 0.4rem; font-size: 0.85rem; }

/* The margin */

aside {
  grid-area: margin;
  display: flex;
  flex-direction: column;
  overflow-y: auto;
  border-left: var(--rule);

  section { padding: 0.8rem 1rem; }
  section + section { border-top: var(--rule); }
  h2 { display: flex; align-items: center; justify-content: space-between; margin-bottom: 0.5rem; }
  h2 kbd { margin-left: 0.5em; }
}

.convoy {
  display: grid;
  gap: 0.25rem;

  button { justify-content: start; min-height: 2rem; padding: 0 0.5rem; font-size: 0.8rem; }
  i { font-family: var(--font-notes); font-weight: 400; }
  .height { margin-left: auto; }
}

.notes {
  ol { display: grid; gap: 0.55rem; margin: 0; padding-left: 1.6rem; list-style: decimal; }
  li { margin: 0; font: italic clamp(1rem, 1.2vw, 1.3rem) / 1.3 var(--font-notes); }
  button { width: 100%; min-height: 2rem; margin-top: 0.8rem; padding: 0; font-size: 0.75rem; }
  li::marker { color: var(--pale-ink); font: 0.75rem var(--font-sans); }
}

.revisions {
  flex: 1 0 6rem;
  overflow-y: auto;

  ul { display: grid; gap: 0.4rem; margin: 0; padding: 0; list-style: none; }
  li { margin: 0; font-size: 0.8rem; line-height: 1.3; }
  i { display: block; color: var(--pale-ink); font: italic 0.95rem var(--font-notes); }
}

.title-block {
  display: grid;
  grid-template-columns: auto auto auto;
  gap: 0;
  margin: auto 0 0;

  div { display: block; padding: 0.4rem 0.6rem; border-top: var(--rule); }
  div:nth-child(n + 3) { border-left: var(--rule); }
  dd { margin: 0; font-size: 0.9rem; }
  .client { grid-column: 1 / -1; }
  div:nth-child(3):last-child { grid-column: span 2; }
}

/* The drawing office */

#grid { cursor: crosshair; user-select: none; }
#grid:focus-visible { outline: 1px dashed var(--ink); }
#grid canvas { touch-action: none; }
.tools { flex-wrap: wrap; }

.office {
  section { display: grid; grid-template-columns: minmax(0, 1fr); gap: 0.4rem; }
  h2 { margin: 0; }
  p { margin: 0; color: var(--pale-ink); font: italic 0.95rem / 1.3 var(--font-notes); }
  [role="alert"] { color: var(--ink); }
  ::placeholder { color: var(--pale-ink); }
  .group button { flex: auto; }
  :is(input, textarea, select) { border: var(--rule); background-color: var(--paper); color: var(--ink); }
}

/* Dialogs */

dialog {
  width: min(62rem, 100vw - 1.5rem);
  max-width: none;
  border: 2px solid var(--ink);
  background: var(--paper);
  color: var(--ink);

  &::backdrop { background: #0a2554cc; }
  > header { display: flex; align-items: center; justify-content: space-between; gap: 1rem; }
  h2 { font-size: 1rem; }
  .columns { --gap: 1rem 3rem; }
  dl * { border-color: #ffffff55; }
  dt { color: var(--ink); font-size: 0.85rem; letter-spacing: 0; text-transform: none; }
  kbd.shortcut { border: none; opacity: 1; }
  &.register > h2 { margin-bottom: 0.6rem; }
  &.confirm { width: min(30rem, 100vw - 1.5rem); }
  &.confirm p { margin-top: 0.5rem; color: var(--pale-ink); overflow-wrap: anywhere; }
}

/* A notice keeps clear of the controls. */
.toasts { --toasts-inset: 1rem auto auto 1rem; }
.toast { border: 2px solid var(--ink); background: var(--paper); color: var(--ink); }

.sheets {
  display: grid;
  grid-template-columns: repeat(auto-fill, minmax(min(13rem, 45%), 1fr));
  gap: 0.6rem;

  .sheet { display: block; height: auto; padding: 0.5rem; text-align: left; white-space: normal; }
  .sheet > * { display: block; width: 100%; }
  [aria-current="true"] { outline: 2px solid var(--ink); }
}

/* A player's words are shown as they were typed, and may have nowhere to break. */
nav h2 span, aside .notes li, .sheet b { white-space: pre-wrap; overflow-wrap: anywhere; }
nav h2 .as-typed { text-transform: none; }

.yours > div { display: grid; grid-template: 1fr auto / minmax(0, 1fr); gap: 0.4rem; }
.yours .group, .stamp .group { flex-wrap: wrap; justify-content: center; }
.shared-link { order: 1; width: 100%; margin-top: 0.4rem; font-size: 0.75rem; }
.yours .group button { flex: auto; }

/* On a narrow screen the margin goes underneath, and the page scrolls. */
@media (width < 60rem) {
  body { padding: 7px; }

  .drawing {
    display: block;
    height: auto;

    > header { gap: 0.5rem; padding: 0.5rem; }
    > header > *, > header .group > :not(.icon) { flex: auto; }
  }

  .board { margin: 0.25rem auto; max-height: 75dvh; aspect-ratio: 1250 / 712; }
  .readout { min-height: 3.8rem; padding: 0 0.5rem; font-size: 0.8rem; align-content: center; }
  .controls { padding: 0.5rem; }
  .controls .sluice { flex: 1 1 14rem; min-height: 3rem; }
  .controls .group:last-child, .controls .group:last-child button { flex: auto; }
  .controls kbd, .stamp kbd, .convoy h2, .convoy i { display: none; }
  .controls .icon { width: 3.4rem; height: 3rem; }
  .tools { display: grid; flex: 1 1 100%; grid-template-columns: repeat(3, 1fr); }
  aside { border-top: var(--rule); border-left: none; }
  aside .convoy { grid-template-columns: repeat(auto-fit, minmax(9.5rem, 1fr)); padding: 0.5rem; }
  .convoy button { min-height: 2.5rem; font-size: 0.7rem; }
}

/* A phone on its side has the drawing and the controls side by side, and the rest below. */
@media (width < 60rem) and (height < 32rem) and (orientation: landscape) {
  .drawing {
    display: grid;
    grid-template:
      "board   readout" 1fr
      "board   controls" auto
      "margin  margin" auto
      "heading heading" auto / minmax(0, 1fr) 17rem;

    > header { border-top: var(--rule); }
  }

  .board { width: 100%; max-height: calc(100dvh - 5rem); }
  .readout { contain: size; }
  .controls { border-top: none; }
  .controls .icon { width: 2.4rem; }
  .controls .hold { min-width: 0; }
}
