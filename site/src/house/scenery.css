.land { transition: filter 0.4s }
.unlit { filter: brightness(0.6) saturate(0.7) }

.household rect { fill: none }
.alarm rect { fill: var(--alarm) }

.household text {
  fill: white;
  font-size: 13px;
  font-weight: 600;
  text-anchor: middle;
}

.hose {
  fill: none;
  stroke: #30363b;
  stroke-width: 5;
  stroke-dasharray: 3 0.8;
  stroke-linejoin: round;
}
