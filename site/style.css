@import "stet/look";

@palette { color: #d9a441; gray: warm }

:root {
  --font-sans: "Iowan Old Style", "Palatino Linotype", Palatino, Georgia, "Liberation Serif", serif;
  --font-heading: var(--font-sans);
  --font-size: 16px;
  --radius: 10px;

  --night: #1c1420;
  --panel: #2b2030;
  --edge: #4a3a4c;
  --gold: #f3c652;
  --cream: #f8ecd2;
  --faded: #bfae9f;
  --ink: #2a1712;
  --crimson: #a8202f;
  --clue: #8fd0f0;
}

body {
  background: var(--night);
}

main {
  color: var(--cream);
}

.stage {
  overflow: hidden;
  background: linear-gradient(#141634, #33295a);
}

.stage > svg {
  display: block;
  width: 100%;
  overflow: visible;
}

/* Everything in the picture that has an outline shares this one. */
.inked {
  stroke: var(--ink);
  stroke-width: 2;
  stroke-linecap: round;
  stroke-linejoin: round;
}

/* The rules move people a tick at a time, and this smooths the steps. */
.moving {
  transition: translate 0.11s linear;
}
