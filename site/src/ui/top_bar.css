header {
  display: grid;
  grid-template-columns: 1fr minmax(0, 24rem) 1fr;
  align-items: center;
  gap: 0 1rem;
  padding: 0.4rem 1rem;
}

h1 {
  margin: 0;
  color: var(--gold);
  font-size: 1.5rem;
  font-style: italic;
  white-space: nowrap;
}

.clock {
  display: flex;
  align-items: center;
  gap: 0.6rem;
}

#time {
  min-width: 3.1rem;
  font-size: 1.25rem;
  font-weight: 700;
  font-variant-numeric: lining-nums tabular-nums;
  text-align: end;
}

progress { flex: 1; min-width: 0; }
small { color: var(--faded); }
#best { margin-inline-end: 0.5rem; white-space: nowrap; }

.tools {
  display: flex;
  align-items: center;
  justify-content: end;
}

#demand {
  grid-column: 1 / -1;
  margin: 0 0 2px;
  font-size: 1rem;
  font-variant-numeric: lining-nums;
  line-height: 1.15;
  text-align: center;
}

#demand small { color: var(--gold); font-size: inherit; white-space: nowrap; }
:global(.demanding) header { padding-block: 0; }

@media (max-width: 760px) {
  header { grid-template-columns: 1fr auto; }
  h1 { font-size: 1.25rem; line-height: 1.05; white-space: normal; }
  .clock { grid-area: 2 / 1 / 3 / 3; }
  :global(.demanding) .clock { line-height: 1; }
  #demand { font-size: 0.85rem; line-height: 1.1; }
}

/* A best score from another tab can make the title wrap, which mustn't move the buttons below. */
@media (orientation: portrait) and (width <= 440px) {
  header { grid-template-rows: 2.75rem; column-gap: 0.25rem; padding-inline: 0.5rem; }
}

:global(.sideways) header {
  grid-area: 1 / 2;
  grid-template-columns: minmax(0, 1fr);
  padding: 0 0.25rem;
}

/* Only a screen reader gets the title. */
:global(.sideways) h1 { position: absolute; width: 1px; height: 1px; overflow: hidden; clip-path: inset(50%); }
:global(.sideways) .clock { grid-area: auto; padding-inline-end: 0.25rem; line-height: 1.2; }
:global(.sideways) #best { margin-inline: 0.25rem auto; font-size: 0.8rem; }
:global(.sideways) .tools button { width: 2.25rem; min-width: 0; height: 2.25rem; min-height: 0; }
:global(.sideways) #demand { margin: 0; font-size: 0.75rem; line-height: 1.1; }
