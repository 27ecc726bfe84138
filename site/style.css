@import "stet/look";

@palette { color: #e3b55b; gray: warm }

:root {
  color-scheme: dark;
  --radius: 12px;
  --font-heading: "Iowan Old Style", "Palatino Linotype", Palatino, Georgia, serif;
}

/* The sparks' canvas reaches past the cushion, and mustn't make the page scroll. */
.room { overflow: clip }

body {
  background: radial-gradient(ellipse 75% 85% at 58% 42%, #3a2a35, #1d141c 60%, #110c11) fixed;
}

main {
  display: grid;
  grid-template:
    "title stage"
    "panel stage"
    / 17.5rem minmax(0, 1fr);
  align-content: center;
  gap: 0.75rem 1rem;
  max-width: calc(120dvh + 27rem);
  min-height: 100dvh;
  margin-inline: auto;
  padding: 0.5rem 1rem 0.5rem 2rem;
}

header {
  grid-area: title;
  align-self: end;
}

h1 {
  font-size: 1.2rem;
  font-weight: 400;
  letter-spacing: 0.02em;
}

h1 em {
  display: block;
  color: #f3d894;
  font-size: 2.7rem;
  line-height: 1.15;
  letter-spacing: -0.01em;
}

header p {
  margin-top: 0.5rem;
  color: var(--muted-foreground);
}

.panel {
  grid-area: panel;
  position: relative;
  display: grid;
  align-content: start;
  gap: 0.75rem;
}

.panel button:not(.primary, .plain),
.message input {
  border-color: rgb(255 255 255 / 0.16);
  background-color: rgb(255 255 255 / 0.04);
}

.panel button:not(.primary, .plain):enabled:hover { background-color: rgb(255 255 255 / 0.1) }

.panel .tools button:enabled[aria-pressed="true"] {
  border-color: #e3b55b;
  background-color: rgb(227 181 91 / 0.14);
  color: #f3d894;
}

.tools {
  display: grid;
  grid-template-columns: repeat(5, 1fr);
  gap: 0.25rem;
}

.tools button {
  flex-direction: column;
  gap: 0.3rem;
  height: auto;
  padding: 0.5rem 0;
  font-size: 0.8rem;
}

.tools svg {
  width: 1.6rem;
  height: 1.6rem;
  stroke-width: 1.5;
}

.pair {
  display: grid;
  grid-template-columns: 1fr 1fr;
  gap: 0.5rem;
  margin-top: -0.25rem;
}

.message,
.extras {
  display: grid;
  grid-template-columns: minmax(0, 1fr) auto;
  gap: 0.5rem;
}

.message label,
.message .remove,
.extras button:last-child,
.message small { grid-column: 1 / -1 }
.message .remove { justify-self: stretch }

.link-text {
  max-height: 9rem;
  word-break: break-all;
}

.colorways {
  display: flex;
  justify-content: space-between;
}

.colorways button {
  width: 2.75rem;
  height: 2.75rem;
  padding: 0.25rem;
  border: 2px solid transparent;
  border-radius: 50%;
}

.colorways button[aria-pressed="true"] { border-color: #f3d894 }
.colorways svg { display: block; width: 100%; height: 100% }
.swap { padding: 0.35rem 0.25rem 0 }

.toasts { --toasts-inset: 1rem auto auto 1.5rem }

.counts {
  display: grid;
  grid-template-columns: repeat(3, 1fr);
  margin: 0;
  text-align: center;
}

.counts div {
  display: flex;
  flex-direction: column-reverse;
}

.counts dt {
  color: var(--muted-foreground);
  font-size: 0.8rem;
}

.counts dd {
  margin: 0;
  font-size: 1.25rem;
  font-variant-numeric: tabular-nums;
}

.stage {
  grid-area: stage;
  position: relative;
  place-self: center;
  width: min(100%, 120dvh);
  aspect-ratio: 110 / 88;
}

.stage > svg,
#sequins {
  position: absolute;
  inset: 0;
  width: 100%;
  height: 100%;
}

#sequins {
  cursor: none;
  touch-action: none;
  user-select: none;
  -webkit-tap-highlight-color: transparent;
}

.stage > svg {
  overflow: visible;
  pointer-events: none;
}

#sequins:focus-visible { border-radius: 1.5rem }

#key-hint {
  display: none;
  position: absolute;
  inset: auto 0 0.6%;
  color: var(--muted-foreground);
  text-align: center;
  pointer-events: none;
}

#sequins:focus-visible + #key-hint { display: block }

#sparks {
  position: absolute;
  inset: -10%;
  width: 120%;
  height: 120%;
  pointer-events: none;
}

.velvet {
  fill: #0b070b;
  filter: drop-shadow(0.6rem 1.4rem 1.4rem rgb(0 0 0 / 0.8));
}

/* Very short dashes with round ends make a string of beads. */
.cord {
  fill: none;
  stroke-linecap: round;
  stroke-linejoin: round;
  stroke-dasharray: 0.01 1.04;
}

.cord .core { stroke: #1c1208; stroke-width: 1.4; stroke-dasharray: none }
.cord .beads { stroke: #8f6a2c; stroke-width: 0.95 }
.cord .shine { stroke: #f3d894; stroke-width: 0.36; translate: -0.14px -0.17px }

/* The tools are seen through, since the sequins beneath them are the point. */
.hand {
  fill: rgb(255 255 255 / 0.16);
  stroke: rgb(255 255 255 / 0.85);
  stroke-width: 0.24;
  stroke-linecap: round;
  stroke-linejoin: round;
}

.hand.down {
  fill: rgb(255 255 255 / 0.06);
  stroke: rgb(255 255 255 / 0.55);
}

.hand.comb,
.hand.pen {
  fill: rgb(244 226 190 / 0.92);
  stroke: rgb(90 58 20 / 0.7);
  stroke-width: 0.14;
}

.hand.comb.down { fill-opacity: 0.62 }
.hand .shine { stroke: white; stroke-width: 0.4 }

/* In a tall or narrow window, the controls go under the cushion. */
@media (max-aspect-ratio: 1 / 1), (max-width: 36rem) {
  main {
    grid-template: "title" "stage" "panel" / minmax(0, 1fr);
    gap: 0.75rem;
    padding: 1rem 0;
  }

  header,
  .panel {
    justify-self: center;
    width: min(100% - 2rem, 26rem);
  }

  header { text-align: center }
  h1 em { font-size: 2.2rem }
  .tools button { gap: 0.1rem; padding: 0.4rem 0 }
  .stage { width: min(100%, 72dvh) }
  .toasts { --toasts-inset: 1rem 1rem auto 1rem }
}

/* In a short window, the cushion stays in view while the controls scroll. */
@media (min-aspect-ratio: 1001 / 1000) and (min-width: 36.01rem) and (max-height: 45rem) {
  .stage {
    position: sticky;
    top: 2dvh;
    align-self: start;
  }
}
