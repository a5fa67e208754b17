/* The inn takes whatever room the rest of the page leaves. */
.theater {
  position: relative;
  flex: 1;
  min-height: 19rem;
  max-height: 56vw;
}

#stage {
  position: absolute;
  inset: 0;
  overflow: hidden;
  background: linear-gradient(#141634, #33295a);
}

#stage:focus-visible {
  outline: 2px solid var(--faded);
  outline-offset: -2px;
}

#stage > svg {
  display: block;
  width: 100%;
  height: 100%;
  overflow: visible;
  user-select: none;
}

.paused {
  position: absolute;
  top: 0.75rem;
  left: 50%;
  translate: -50%;
  border: 2px solid var(--gold);
  background: var(--night);
  font-size: 1.1rem;
}

@media (max-width: 640px) {
  .theater { flex: none; height: 78vw; min-height: 0; max-height: none; }
  #stage { overflow-x: auto; scrollbar-width: none; }
  #stage > svg { width: 200vw; max-width: none; }
}

:global(.sideways) .theater {
  grid-area: 1 / 1 / 3;
  height: auto;
  min-height: 0;
  max-height: none;
  container-type: size;
}

:global(.sideways) #stage { overflow-x: auto; scrollbar-width: none; }

/* The inn is as large as it can be, with its close-up all in sight. The sizes are art/layout.stet's. */
:global(.sideways) #stage > svg {
  width: min(
    100cqw * var(--inn-width) / var(--close-up-width),
    100cqh * var(--inn-width) / var(--inn-height)
  );
  min-width: 100%;
  max-width: none;
}

/* From this width, the whole inn fits with lettering that's large enough. screen.stet and
   welcome.css follow from it. */
@container (width >= 792px) {
  :global(.sideways) #stage > svg { width: 100%; }
}

/* This stays on the roof, above the gallery's bubbles. */
:global(.sideways) .paused { top: 2px; height: 2rem; min-height: 0; font-size: 1rem; white-space: nowrap; }
