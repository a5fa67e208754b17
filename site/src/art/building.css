.room-names {
  fill: #e9cf9f;
  font-size: 12px;
  font-weight: 700;
  letter-spacing: 0.18em;
  text-transform: uppercase;
}

.lit {
  fill: #6b4015;
}

.inn-sign {
  fill: #f3cf7a;
  font-size: 22px;
  font-style: italic;
  font-weight: 700;
  text-anchor: middle;
}

.smoke {
  fill: #b9b4d0;
  opacity: 0;
  animation: smoke 4.2s linear infinite var(--fidgeting);
}

@keyframes smoke {
  from { opacity: 0.35; }
  to { translate: 40px -70px; }
}
