@import "stet/look";

@palette { color: #e3b55b; gray: warm }

:root {
  color-scheme: dark;
  --radius: 12px;
  --font-heading: "Iowan Old Style", "Palatino Linotype", Palatino, Georgia, serif;
}

body {
  background: radial-gradient(ellipse 75% 85% at 58% 42%, #3a2a35, #1d141c 60%, #110c11) fixed;
}

main {
  display: grid;
  grid-template-columns: 18rem minmax(0, 1fr);
  align-items: center;
  min-height: 100dvh;
  padding: 0 1rem 0 2rem;
}

.stage {
  position: relative;
  justify-self: center;
  width: min(100%, 120dvh);
  aspect-ratio: 110 / 88;
}

.stage > svg,
#sequins {
  position: absolute;
  inset: 0;
  width: 100%;
  height: 100%;
}

.stage > svg {
  overflow: visible;
  pointer-events: none;
}

.velvet {
  fill: #0b070b;
  filter: drop-shadow(0.6rem 1.4rem 1.4rem rgb(0 0 0 / 0.8));
}

/* Very short dashes with round ends make a string of beads. */
.cord {
  fill: none;
  stroke-linecap: round;
  stroke-linejoin: round;
  stroke-dasharray: 0.01 1.04;
}

.cord .core { stroke: #1c1208; stroke-width: 1.4; stroke-dasharray: none }
.cord .beads { stroke: #8f6a2c; stroke-width: 0.95 }
.cord .shine { stroke: #f3d894; stroke-width: 0.36; translate: -0.14px -0.17px }
