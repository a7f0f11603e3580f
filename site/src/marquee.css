.sign { fill: #0d1c23; stroke: #8a6420; stroke-width: 9 }

.bulbs {
  fill: none;
  stroke: #ffe9a8;
  stroke-width: 5;
  stroke-linecap: round;
  stroke-dasharray: 0 1;
}

text { text-anchor: middle; font-family: var(--font-heading) }
.caption { fill: #c9d9d9; font-size: 15px }
.headline { fill: var(--gold); font-size: 32px; font-weight: 700 }

.rail { stroke: #3c5963; stroke-dasharray: 2 5 }
.blend { fill: var(--gold) }
.needle { stroke: white; stroke-width: 2.5; stroke-linecap: round }

@media (max-width: 480px) {
  .caption { font-size: 20px }
}
