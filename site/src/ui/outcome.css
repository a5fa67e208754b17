#outcome {
  display: grid;
  grid-template-columns: minmax(0, 1fr) auto;
  align-items: center;
  gap: 0.3rem 0.6rem;
  padding: 0.5rem 1rem 0.6rem;
  border-radius: 6px;
  background: var(--panel);
  font-variant-numeric: lining-nums;
  animation: appear 0.3s 0.7s backwards;
}

h3 { margin: 0; font-size: 1.3rem; line-height: 1.15; }
ul { grid-column: 1 / -1; margin: 0; padding-inline-start: 1.1rem; color: #ffb3a1; line-height: 1.25; }
li { margin: 0; }
#outcome :global(.terms) { grid-column: 1 / -1; order: 1; font-size: 0.9rem; }

.hint { display: contents; }
.hint button { grid-area: 1 / 2; }
#hint { grid-column: 1 / -1; margin: 0; color: var(--clue); line-height: 1.25; }
#hint:empty { position: absolute; }

@keyframes appear {
  from { opacity: 0; }
}
