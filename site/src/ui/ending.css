.ending {
  display: grid;
  grid-template-columns: minmax(16rem, 1fr) minmax(0, min(52rem, 88dvh)) minmax(16rem, 1fr);
  align-items: start;
  gap: 0.7rem 1.25rem;
  width: 100%;
  max-width: 100rem;
  margin-inline: auto;
  padding: 0.25rem 1rem 1.5rem;
}

.middle, .column {
  display: grid;
  grid-template-columns: minmax(0, 1fr);
  gap: 0.7rem;
}

.middle { grid-area: 1 / 2; }
.column { grid-row: 1; }

.frame {
  padding: 12px;
  border: 2px solid #5e3d0c;
  border-radius: 4px;
  background:
    repeating-linear-gradient(45deg, #0000 0 7px, #5e3d0c55 7px 10px),
    linear-gradient(135deg, #ffe596, #c08a24 35%, #ffdf80 60%, #a8741a);
  box-shadow: 0 6px 30px #000a;
}

svg {
  display: block;
  width: 100%;
  outline: 3px solid #5e3d0c;
}

.plaque {
  display: flex;
  align-items: center;
  justify-content: space-between;
  gap: 1rem;
  padding: 0.5rem 1rem;
  border-radius: 6px;
  outline: none;
  background: linear-gradient(#f7d877, #d9a441);
  color: var(--ink);
}

h2 { margin: 0; font-size: 1.6rem; font-style: italic; line-height: 1.15; }
.plaque p { margin: 0; line-height: 1.25; }
.total { text-align: center; white-space: nowrap; }
#score { display: block; font-size: 2.8rem; font-variant-numeric: lining-nums; line-height: 0.95; }

.plaque > :global(.stamp) {
  flex: none;
  width: 4.6rem;
  margin: -0.5rem -0.5rem -0.5rem auto;
  rotate: -8deg;
  animation: stamp 0.25s 1s ease-in backwards;
}

/* The seal is stamped once, and is already there when the player comes back to it. */
.switched .plaque > :global(.stamp) { animation: none; }

.plaque:has(button) > div { flex: 1; }

.plaque > button {
  flex: none;
  width: 6.5rem;
  height: auto;
  min-height: 2.75rem;
  padding: 0.2rem 0.5rem;
  font-size: 1rem;
  line-height: 1.1;
  white-space: normal;
}

.plaque > button:focus-visible { outline-color: var(--ink); }

.again { display: flex; flex-wrap: wrap; gap: 0.5rem; }
.again > :global(button) { flex: 1 1 auto; height: 2.6rem; font-size: 1.05rem; }
.dimmed { pointer-events: none; opacity: 0.5; }

#settled { width: 100%; margin: 0; color: var(--gold); font-size: 1.2rem; font-weight: 700; text-align: center; }
#copied { width: 100%; margin: 0; color: var(--faded); text-align: center; overflow-wrap: anywhere; }
#copied:empty { position: absolute; width: 0; }

/* The picture has a moment to itself before the words arrive. */
.revealed svg { animation: flash 0.8s ease-out; }
.plaque { animation: arrive 0.4s 0.5s backwards; }
.column { animation: arrive 0.5s 0.8s backwards; }
.again { animation: arrive 0.3s 1s backwards; }
.ending:not(.revealed) svg { filter: brightness(0.6) saturate(0.5); }

@keyframes flash {
  from { filter: brightness(2.6); }
}

@keyframes stamp {
  from { scale: 1.6; opacity: 0; }
}

@keyframes arrive {
  from { opacity: 0; translate: 0 0.75rem; }
}

@media (max-width: 1000px) {
  .ending { grid-template-columns: repeat(auto-fit, minmax(17rem, 1fr)); padding-inline: 0.5rem; }
  .middle, .column { display: contents; }
  .middle > :global(*) { grid-column: 1 / -1; }
  .middle > :global(figure) { order: 2; }
  .frame { justify-self: center; width: min(100%, 88dvh); }
  h2 { font-size: 1.3rem; }
}

/* Beside the score, a seal or a button would leave the words too little room. */
@media (max-width: 480px) {
  .plaque:has(:global(.stamp), button) { display: grid; grid-template-columns: 1fr auto; gap: 0 0.5rem; }
  .plaque > div { grid-row: span 2; }
  .plaque > :global(.stamp) { grid-area: 2 / 2; width: 3.6rem; margin: 0 auto -0.3rem; }
}
