.plate rect {
  fill: var(--panel);
  stroke: #77667a;
}

.plate text {
  fill: var(--cream);
  font-size: 13.5px;
  text-anchor: middle;
}

.plate tspan {
  font-size: 15px;
  font-weight: 700;
}

.in-view rect { fill: var(--gold); stroke: var(--ink); }
.in-view text { fill: var(--ink); }
.mid-insult rect { fill: var(--crimson); stroke: #fff; }
.mid-insult text { fill: #fff; }
