.welcome {
  display: grid;
  grid-template-columns: 1fr 2.6fr;
  align-items: center;
  gap: 1rem 2.5rem;
  padding-block: 0.75rem;
}

.pitch > p {
  margin: 0 0 0.8rem;
  font-size: 1.25rem;
  font-style: italic;
  line-height: 1.3;
}

.pitch > :global(.terms) { margin-bottom: 0.6rem; }

.ways-in { display: flex; flex-wrap: wrap; gap: 0.5rem; }
.ways-in > :global(.grudges) { flex: 1 1 auto; height: auto; min-height: 2.5rem; padding-inline: 0.6rem; }

#ask {
  flex: 9 1 auto;
  padding-inline: 0.6rem;
  height: 3.2rem;
  font-size: 1.25rem;
  font-weight: 700;
}

.pitch > small {
  margin-top: 0.5rem;
  color: var(--faded);
}

.how-to-play {
  display: grid;
  grid-template-columns: repeat(auto-fit, minmax(13rem, 1fr));
  gap: 0.9rem 1.75rem;
  margin: 0;
  padding: 0;
  list-style: none;
}

h2 {
  display: flex;
  align-items: center;
  gap: 0.5rem;
  margin: 0 0 0.25rem;
  color: var(--gold);
  font-size: 1.15rem;
}

.how-to-play p {
  margin: 0;
  line-height: 1.35;
}

@media (max-width: 1000px) {
  .welcome { grid-template-columns: 1fr; }
}

/* The terms go beside the button, since above it they'd push it out of a short window. */
@media (width > 1000px) {
  .with-terms { grid-template-columns: 1fr; }

  :global(main:not(.sideways)) .with-terms .pitch {
    display: grid;
    grid-template-columns: auto 22rem;
    justify-content: center;
    align-items: center;
    gap: 2.5rem;
  }
}

:global(.sideways) .welcome { display: contents; }
:global(.sideways) .welcome .how-to-play { grid-column: 1 / -1; padding: 1rem; }
:global(.sideways) .pitch { grid-area: 2 / 2; align-self: center; padding: 0 0.6rem; }
:global(.sideways) .pitch > p { font-size: 1.05rem; }
:global(.sideways) .pitch > :global(.terms) { margin-bottom: 0.3rem; font-size: 0.85rem; }
:global(.sideways) .with-terms #ask { height: 2.75rem; }
:global(.sideways) .pitch > small { line-height: 1.15; }

/* Sideways, the inn needs a swipe until its stage is 792 wide, as stage.css has it. With the column
   beside it, which is 272 wide by then, that takes a window of 1064. */
@media (width < 1064px) {
  :global(.sideways) .pitch > small { display: block; }
}
