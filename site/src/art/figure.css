.trunk {
  transform-origin: 0 -24px;
  transition: transform 0.2s;
}

.leg {
  transform-origin: 0 -34px;
}

.walking .leg { animation: stride 0.22s ease-in-out infinite alternate var(--fidgeting); }
.walking .leg.other { animation-direction: alternate-reverse; }
.walking .trunk { animation: bob 0.11s ease-in-out infinite alternate var(--fidgeting); }
.jeering .trunk { transform: rotate(7deg); animation: bob 0.16s infinite alternate var(--fidgeting); }
.bowing .trunk { transform: rotate(20deg); animation: bow 0.7s ease-in-out infinite alternate var(--fidgeting); }
.peering .trunk { transform: rotate(13deg); }
.kneeling .trunk { transform: translateY(14px) rotate(16deg); animation: bow 0.45s infinite alternate var(--fidgeting); }
.recoiling .trunk { transform: rotate(-11deg); }

.inkling circle { fill: #1d6fa5; stroke: #fff; stroke-width: 2; }
.inkling text { fill: #fff; font-size: 20px; font-weight: 700; text-anchor: middle; }

@keyframes stride {
  from { rotate: -22deg; }
  to { rotate: 22deg; }
}

@keyframes bob {
  to { translate: 0 -3px; }
}

@keyframes bow {
  to { rotate: -12deg; }
}
