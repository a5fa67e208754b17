.bubble {
  fill: #fff;
  stroke: currentColor;
  stroke-width: 2;
  stroke-linejoin: round;
}

.bubble text {
  fill: currentColor;
  stroke: none;
  font-size: 16px;
  text-anchor: middle;
}

.rude { color: #8c1220; }
.flattering { color: #5d4410; fill: #f7e7b4; font-style: italic; }
.hushed { color: #123f63; fill: #d9f0ff; font-style: italic; }
.contrite { color: #17552b; fill: #e0f7dc; }

.pop { animation: pop 0.18s ease-out; }

@keyframes pop {
  from { scale: 0.4; opacity: 0; }
}
