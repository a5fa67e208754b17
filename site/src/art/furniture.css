.flame {
  animation: flicker 0.5s ease-in-out infinite alternate var(--fidgeting);
}

.flame + .flame {
  animation-duration: 0.37s;
}

@keyframes flicker {
  to { transform: scale(0.94, 1.12) skewX(4deg); }
}
