.plaque {
  display: flex;
  align-items: center;
  justify-content: space-between;
  gap: 1rem;
  padding: 0.5rem 1rem;
  border-radius: 6px;
  outline: none;
  background: linear-gradient(#f7d877, #d9a441);
  color: var(--ink);
}

h2 { margin: 0; font-size: 1.6rem; font-style: italic; line-height: 1.15; }
.plaque p { margin: 0; line-height: 1.25; }
.total { text-align: center; white-space: nowrap; }
#score { display: block; font-size: 2.8rem; font-variant-numeric: lining-nums; line-height: 0.95; }

.plaque > :global(.stamp) {
  flex: none;
  width: 4.6rem;
  margin: -0.5rem -0.5rem -0.5rem auto;
  rotate: -8deg;
}

.plaque:has(button) > div { flex: 1; }

.plaque > button {
  flex: none;
  width: 6.5rem;
  height: auto;
  min-height: 2.75rem;
  padding: 0.2rem 0.5rem;
  font-size: 1rem;
  line-height: 1.1;
  white-space: normal;
}

.plaque > button:focus-visible { outline-color: var(--ink); }

@media (max-width: 1000px) {
  h2 { font-size: 1.3rem; }
}

/* Beside the score, a seal or a button would leave the words too little room. */
@media (max-width: 480px) {
  .plaque:has(:global(.stamp), button) { display: grid; grid-template-columns: 1fr auto; gap: 0 0.5rem; }
  .plaque > div { grid-row: span 2; }
  .plaque > :global(.stamp) { grid-area: 2 / 2; width: 3.6rem; margin: 0 auto -0.3rem; }
}
