.ending {
  display: grid;
  grid-template-columns: minmax(16rem, 1fr) minmax(0, min(52rem, 88dvh)) minmax(16rem, 1fr);
  align-items: start;
  gap: 0.7rem 1.25rem;
  width: 100%;
  max-width: 100rem;
  margin-inline: auto;
  padding: 0.25rem 1rem 1.5rem;
}

.middle, .column {
  display: grid;
  grid-template-columns: minmax(0, 1fr);
  gap: 0.7rem;
}

.middle { grid-area: 1 / 2; }
.column { grid-row: 1; }

.frame {
  padding: 12px;
  border: 2px solid #5e3d0c;
  border-radius: 4px;
  background:
    repeating-linear-gradient(45deg, #0000 0 7px, #5e3d0c55 7px 10px),
    linear-gradient(135deg, #ffe596, #c08a24 35%, #ffdf80 60%, #a8741a);
  box-shadow: 0 6px 30px #000a;
}

svg {
  display: block;
  width: 100%;
  outline: 3px solid #5e3d0c;
}

/* The picture has a moment to itself before the words arrive. */
.revealed svg { animation: flash 0.8s ease-out; }
.middle > :global(.plaque) { animation: arrive 0.4s 0.5s backwards; }
.column { animation: arrive 0.5s 0.8s backwards; }
.middle > :global(.again) { animation: arrive 0.3s 1s backwards; }
.stamping :global(.plaque > .stamp) { animation: stamp 0.25s 1s ease-in backwards; }
.ending:not(.revealed) svg { filter: brightness(0.6) saturate(0.5); }

@keyframes flash {
  from { filter: brightness(2.6); }
}

@keyframes stamp {
  from { scale: 1.6; opacity: 0; }
}

@keyframes arrive {
  from { opacity: 0; translate: 0 0.75rem; }
}

@media (max-width: 1000px) {
  .ending { grid-template-columns: repeat(auto-fit, minmax(17rem, 1fr)); padding-inline: 0.5rem; }
  .middle, .column { display: contents; }
  .middle > :global(*) { grid-column: 1 / -1; }
  .middle > :global(figure) { order: 2; }
  .frame { justify-self: center; width: min(100%, 88dvh); }
}
