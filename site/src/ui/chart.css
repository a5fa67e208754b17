figure {
  display: flex;
  flex-wrap: wrap;
  align-items: center;
  justify-content: center;
  gap: 0 0.8rem;
  margin: 0;
  padding: 0.5rem 0.8rem;
  border-radius: 6px;
  background: var(--panel);
}

figcaption { margin: 0; color: var(--cream); font-size: 1rem; text-align: center; }
figcaption:has(+ button) { flex: 1 1 0; max-width: max-content; }
button { margin-bottom: 0.2rem; border: 1px solid var(--gold); font-size: 1.05rem; }
svg { display: block; width: 100%; }
text { fill: var(--faded); font-size: 24px; text-anchor: middle; }

polygon.past { fill: #d9a441; }
polygon.future { fill: #6c5c74; }

/* The outline makes even a single tick wide enough to see. */
path.sealed { fill: #9fe0a066; stroke: var(--mended); stroke-width: 3; }

circle.best { fill: none; stroke: var(--cream); stroke-width: 4; }
circle.chosen { fill: #ff5a5f; stroke: var(--night); stroke-width: 2; }

.key {
  display: flex;
  flex-wrap: wrap;
  justify-content: center;
  gap: 0 1rem;
  width: 100%;
  margin: 0;
  padding: 0;
  color: var(--faded);
  font-size: 0.85rem;
  list-style: none;
}

li { margin: 0; }

li::before {
  content: "";
  display: inline-block;
  width: 0.7rem;
  height: 0.7rem;
  margin-inline-end: 0.3rem;
}

li.past::before { background: #d9a441; }
li.future::before { background: #6c5c74; }
li.sealed::before { border: 1px solid var(--mended); background: #9fe0a066; }
li.chosen::before { border-radius: 50%; background: #ff5a5f; }
li.best::before { border: 2px solid var(--cream); border-radius: 50%; }

@media (max-width: 640px) {
  text { font-size: 32px; }
}
