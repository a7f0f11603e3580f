.strand { display: block; width: 100% }

line { stroke: var(--rule); stroke-dasharray: 2 4 }
polygon { fill: #24697a }
polygon.steady { fill: #5c7f6c }

text {
  fill: white;
  font-size: 12px;
  font-weight: 600;
  text-anchor: middle;
  dominant-baseline: central;
}
