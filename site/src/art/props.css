.pouring {
  animation: pour 0.25s linear infinite var(--fidgeting);
}

@keyframes pour {
  to { stroke-dashoffset: -24; }
}
