article {
  padding: 0.4rem 0.8rem 0.6rem;
  border-radius: 6px;
  font-size: 0.92rem;
  line-height: 1.25;
  font-variant-numeric: lining-nums;
}

.witness {
  --aside: #70543c;
  --good: #17552b;
  --hint: #123f63;
  background: var(--cream);
  box-shadow: 0 3px 12px #0008;
  color: var(--ink);
}

.absent {
  --aside: var(--faded);
  --good: var(--mended);
  --hint: var(--clue);
  order: 1;
  border: 1px dashed var(--edge);
  color: var(--faded);
}

header {
  display: grid;
  grid-template-columns: 2.5rem 1fr auto;
  align-items: center;
  gap: 0.5rem;
  margin-bottom: 0.2rem;
}

h3 { margin: 0; font-size: 1.1rem; line-height: 1.1; }
small, time { color: var(--aside); font-size: 0.85rem; }
.points { font-size: 1.5rem; }
.witness .points, .caught { color: var(--crimson); }

ul { margin: 0; padding: 0; list-style: none; }

li {
  display: grid;
  grid-template-columns: 2.2rem 1fr auto;
  align-items: baseline;
  gap: 0.35rem;
  margin: 0.1rem 0;
}

li span { grid-column: 2; }
.caught { font-style: italic; font-weight: 700; }
em { color: var(--good); }
p { margin: 0.3rem 0 0; font-style: italic; }
.guess { color: var(--hint); font-size: 0.85rem; }
