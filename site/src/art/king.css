.sparkle { animation: twinkle 0.35s ease-in-out infinite alternate var(--fidgeting); }
.rising { animation: rise 0.45s cubic-bezier(0.2, 1.6, 0.5, 1); }
.flung { animation: fling 0.7s ease-out; }
.rays { animation: burst 0.9s ease-out; }

@keyframes twinkle {
  to { scale: 0.5; rotate: 30deg; }
}

@keyframes rise {
  from { translate: 0 54px; }
}

@keyframes fling {
  from { translate: -80px 110px; }
}

@keyframes burst {
  from { scale: 0; rotate: -40deg; }
}
