.again { display: flex; flex-wrap: wrap; gap: 0.5rem; }
.again > :global(button) { flex: 1 1 auto; height: 2.6rem; font-size: 1.05rem; }
.dimmed { pointer-events: none; opacity: 0.5; }

#settled { width: 100%; margin: 0; color: var(--gold); font-size: 1.2rem; font-weight: 700; text-align: center; }
#copied { width: 100%; margin: 0; color: var(--faded); text-align: center; overflow-wrap: anywhere; }
#copied:empty { position: absolute; width: 0; }
