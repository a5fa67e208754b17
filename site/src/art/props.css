.pouring {
  animation: pour 0.25s linear infinite;
}

@keyframes pour {
  to { stroke-dashoffset: -24; }
}
