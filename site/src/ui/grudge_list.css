.terms {
  display: grid;
  gap: 0.1rem;
  line-height: 1.2;
  font-variant-numeric: lining-nums;
}

.terms strong { color: var(--gold); font-size: 1.15em; }
.terms small { color: var(--faded); font-size: 0.9em; }
