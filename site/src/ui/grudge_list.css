.terms {
  display: grid;
  gap: 0.1rem;
  line-height: 1.2;
  font-variant-numeric: lining-nums;
}

.terms strong { color: var(--gold); font-size: 1.15em; }
.terms small { color: var(--faded); font-size: 0.9em; }

:global(.grudge-list) {
  width: min(40rem, 100vw - 1rem);
  max-width: none;
  padding: 1rem 1rem 0;
  background: var(--panel);
  color: var(--cream);
}

h2 { margin: 0; color: var(--gold); font-size: 1.4rem; font-style: italic; }
p { margin: 0.2rem 0 0.6rem; color: var(--faded); line-height: 1.25; }
ol { display: grid; gap: 0.4rem; margin: 0; padding: 0; list-style: none; }
li { margin: 0; }

.entry {
  display: grid;
  grid-template-columns: minmax(0, 1fr) 4rem;
  align-items: center;
  gap: 0.5rem;
  width: 100%;
  padding: 0.4rem 0.6rem;
  border: 1px solid var(--edge);
  border-radius: var(--radius);
  background: var(--night);
  text-align: start;
  scroll-margin-bottom: 4rem;
  cursor: pointer;
}

.entry:hover { border-color: var(--gold); }
.seal { color: var(--faded); font-size: 0.8rem; line-height: 1.1; text-align: center; }
.seal :global(svg) { display: block; width: 2.8rem; margin-inline: auto; }

footer {
  position: sticky;
  bottom: 0;
  display: flex;
  justify-content: space-between;
  gap: 0.5rem;
  margin: 0;
  padding: 0.6rem 0;
  background: var(--panel);
}
