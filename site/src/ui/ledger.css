.ledger {
  display: grid;
  grid-template-columns: repeat(auto-fit, minmax(10rem, 1fr));
  gap: 0.4rem;
  margin: 0;
  padding: 0;
  list-style: none;
}

li {
  display: grid;
  grid-template:
    "cameo name name"
    "cameo room worth"
    "cameo wits wits" / 2.7rem 1fr auto;
  align-items: center;
  column-gap: 0.35rem;
  margin: 0;
  padding: 0.3rem 0.55rem 0.3rem 0.3rem;
  border: 1px solid var(--edge);
  border-radius: var(--radius);
  background: var(--panel);
  line-height: 1.15;
  white-space: nowrap;
  transition: background 0.2s, border-color 0.2s;
}

li > :global(svg) { grid-area: cameo; }
.name { grid-area: name; }
.room { grid-area: room; color: var(--faded); }

.worth {
  grid-area: worth;
  color: var(--faded);
  font-size: 1.15rem;
  font-weight: 700;
  font-variant-numeric: lining-nums tabular-nums;
}

.in-view { border-color: var(--gold); background: #4a3520; }
.in-view .worth, .in-view .room { color: var(--gold); }

.wits {
  grid-area: wits;
  display: flex;
  align-items: center;
  gap: 3px;
  min-height: 1rem;
  color: var(--clue);
}

.wits span { margin-inline-end: 2px; }
.guessed .wits { color: var(--mended); font-weight: 700; }

i {
  width: 0.6rem;
  height: 0.6rem;
  border: 1px solid var(--clue);
  border-radius: 50%;
}

.known { background: var(--clue); }

/* The news is above the buttons, so it has the same room however long it is. */
.ticker {
  display: grid;
  place-content: center;
  height: 1.25em;
  margin: 0;
  color: var(--faded);
  font-size: 1.05rem;
  font-style: italic;
  line-height: 1.25;
  text-align: center;
}

.rude { color: #ffb3a1; }
.hushed { color: var(--clue); }
.contrite { color: var(--mended); }

@media (max-width: 640px) {
  .ticker { height: 2.5em; font-size: 0.95rem; }
}

:global(.sideways) .ticker, :global(.sideways) .ledger { grid-column: 1 / -1; padding: 0.4rem 0.5rem; }
:global(.sideways) .ticker { box-sizing: content-box; }
