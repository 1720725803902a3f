.ground { fill: var(--material) }

.marks {
  fill: none;
  stroke: color-mix(in oklab, var(--material), black 24%);
  stroke-linecap: round;
}

.material-air_sealing .marks { stroke: #ff8f2b }
