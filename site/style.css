@import "stet/look";

@palette { color: #d9a441; gray: warm }

:root {
  --font-sans: "Iowan Old Style", "Palatino Linotype", Palatino, Georgia, "Liberation Serif", serif;
  --font-heading: var(--font-sans);
  --font-size: 16px;
  --radius: 10px;
  --fidgeting: running;

  --night: #1c1420;
  --panel: #2b2030;
  --edge: #4a3a4c;
  --gold: #f3c652;
  --cream: #f8ecd2;
  --faded: #bfae9f;
  --ink: #2a1712;
  --crimson: #a8202f;
  --clue: #8fd0f0;
  --mended: #9fe0a0;
}

main {
  display: flex;
  flex-direction: column;
  min-height: 100dvh;
  background: var(--night);
  color: var(--cream);
}

/* A browser drops a click if what the mouse went down on has gone by the time it comes up. */
button * { pointer-events: none; }

.desk {
  display: grid;
  grid-template-columns: minmax(0, 1fr);
  gap: 0.5rem;
  width: 100%;
  max-width: 90rem;
  margin-inline: auto;
  padding: 0.4rem 1rem 0.75rem;
}

/* A grudge's demand gets its room from the gaps, so that it pushes nothing out of sight. */
.demanding .desk { gap: 3px; padding-top: 0; }

.help {
  background: var(--panel);
  color: var(--cream);
}

/* This takes the focus. If it were out of sight, the rules would open scrolled to their end. */
.help > button {
  position: sticky;
  bottom: 0;
  width: 100%;
  box-shadow: 0 1rem 0 1.5rem var(--panel);
}

kbd.shortcut, kbd.shortcut kbd {
  border-color: currentColor;
  background: none;
  color: inherit;
}

@media (max-width: 640px) {
  .desk { padding-inline: 0.5rem; }
}

/* The inn has the window's whole height, with the clock and the buttons in a column beside it. */
.sideways {
  display: grid;
  grid-template-columns: minmax(0, 1fr) clamp(10.5rem, min(100% - 384px, 33%), 17rem);
  grid-template-rows: var(--bar) calc(min(100svh, 30rem) - var(--bar));
  align-content: start;
  --bar: 4rem;
}

.sideways.demanding { --bar: 6.25rem; }

.sideways .desk { display: contents; }

/* Everything in the picture that has an outline shares this one. */
.inked {
  stroke: var(--ink);
  stroke-width: 2;
  stroke-linecap: round;
  stroke-linejoin: round;
}

/* The rules move people a tick at a time, and this smooths the steps. */
.moving {
  transition: translate 0.11s linear;
}

/* A pause or the tableau stops everything that fidgets. */
.still {
  --fidgeting: paused;
}

@media (prefers-reduced-motion: reduce) {
  main * { animation: none !important; }
}
