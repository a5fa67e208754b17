/* The buttons must hold still under a finger, so no word that changes has a say in their sizes.
   Each of the four parts below overrides those before it. */

/* 1. A wide window, with the four buttons in a row. */

.controls {
  display: grid;
  grid-template-columns: repeat(3, minmax(0, 1fr)) minmax(0, 1.75fr);
  gap: 0.5rem;
}

button {
  min-height: 4.6rem;
  padding: 0.4rem 0.9rem;
  border-radius: var(--radius);
  text-align: start;
  cursor: pointer;
  touch-action: manipulation;
}

strong {
  display: flex;
  align-items: center;
  gap: 0.5rem;
}

small {
  display: block;
  font-size: 0.85rem;
  line-height: 1.25;
  color: inherit;
}

.ploy {
  display: grid;
  grid-template: auto 2.2rem / 1fr;
  align-items: start;
  gap: 0.1rem;
  border: 1px solid #48708c;
  background: #1e3042;
  color: #cfe9f8;
}

.ploy:hover:enabled { background: #28425a; }
.ploy:disabled { opacity: 0.45; cursor: default; }
.ploy b { display: block; color: #ffb3a1; }

.reveal {
  display: flex;
  align-items: center;
  gap: 0.8rem;
  contain: size;
  padding-block: 0;
  border: 2px solid #fff0b8;
  background: linear-gradient(#ffdc73, #e5a92f);
  box-shadow: 0 0 1.4rem #f3c65244;
  color: var(--ink);
}

.reveal:hover { filter: brightness(1.07); }
.reveal > :global(svg) { flex: none; width: 2.2rem; height: 2.2rem; }
.reveal strong { font-size: 1.25rem; line-height: 1.15; }
.reveal small { font-size: 0.95rem; }
.reveal b { color: #8c1220; }

#prize { display: grid; justify-items: end; margin-inline-start: auto; }

#stakes {
  font-size: 2.4rem;
  font-weight: 700;
  font-variant-numeric: lining-nums tabular-nums;
}

/* 2. Narrower windows, from the widest down. */

/* Beside three digits, the cloak's name takes two lines. */
@media (1000px < width <= 1090px) {
  .reveal { min-height: 5.8rem; }
}

/* A ploy is at its narrowest here, and a third line of forecast would hang out of it. */
@media (1000px < width <= 1058px) {
  .ploy small { font-size: 0.75rem; }
}

/* The cloak's button gets a row to itself, above the ploys. */
@media (max-width: 1000px) {
  .controls { grid-template-columns: repeat(3, minmax(0, 1fr)); }
  .reveal { grid-column: 1 / -1; order: -1; }
}

/* A phone has no keys to show, and its forecasts take three lines. */
@media (max-width: 640px) {
  .ploy { grid-template-rows: auto 3.1rem; padding: 0.4rem 0.5rem; font-size: 0.88rem; }
  .ploy small { font-size: 0.78rem; }
  .reveal { gap: 0.4rem; padding-inline: 0.5rem; }
  .reveal strong { font-size: min(1.25rem, 6.25vw); }
  .ploy :global(svg), strong :global(kbd) { display: none; }
}

/* Beside the crown, the longest words wouldn't fit. */
@media (width < 22.5em) {
  .reveal > :global(svg) { display: none; }
}

/* 3. Sideways, where the buttons are in a column beside the inn. */

:global(.sideways) .controls {
  grid-area: 2 / 2;
  grid-template: repeat(4, minmax(44px, 1fr)) / minmax(0, 1fr);
  gap: 0.25rem;
  padding: 0 0.25rem 0.25rem;
}

:global(.sideways) button { min-height: 0; padding: 0 0.4rem; font-size: 0.9rem; line-height: 1.15; }
:global(.sideways) button small { font-size: 0.75rem; line-height: 1.1; }
:global(.sideways) button :global(:is(svg, kbd)) { display: none; }
:global(.sideways) .ploy { grid-template-rows: auto minmax(1.7rem, auto); align-content: center; gap: 0; }

/* The name has a line to itself, with the witnesses and the stakes under it. */
:global(.sideways) .reveal {
  display: grid;
  grid-template: auto minmax(1.7rem, auto) / 1fr auto;
  align-content: center;
  gap: 0 0.25rem;
  order: 0;
}

:global(.sideways) .reveal > span:first-of-type { display: contents; }
:global(.sideways) .reveal strong { grid-column: 1 / -1; font-size: 1rem; }
:global(.sideways) #stakes { font-size: 1.6rem; line-height: 1; }

/* 4. A grudge, which adds the seal at stake, and takes room for its demand from the gaps. */

:global(.demanding) .controls { row-gap: 3px; }
:global(.demanding) #prize { justify-items: center; }
:global(.demanding) #stakes { line-height: 1; }

/* This is as wide for every seal, so that nothing jumps when it changes. */
#promise {
  min-width: 4.8em;
  border-radius: 1em;
  font-size: 0.8rem;
  text-align: center;
  white-space: nowrap;
}

#promise.red { background: var(--crimson); color: #fff; font-weight: 700; }
#promise.gold { background: var(--ink); color: var(--gold); font-weight: 700; }

:global(.sideways) #promise { font-size: 0.72rem; }
:global(.sideways.demanding) .reveal { gap: 0 0.1rem; padding-inline: 0.3rem; }

/* The cloak's button has a line more than the ploys. */
:global(.sideways.demanding) .controls {
  grid-template-rows: repeat(3, minmax(44px, 1fr)) minmax(3.8rem, 1fr);
}
