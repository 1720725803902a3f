/* Every job has a tier as wide as the track, so only what's in one may take the pointer. */
.tier {
  position: absolute;
  inset-inline: 0;
  pointer-events: none;
}

.drying {
  top: auto;
  bottom: 1px;
  height: 7px;
  border-radius: 0 4px 4px 0;
  background: var(--drying-stripes);
  pointer-events: auto;
}

.bar {
  --edge: color-mix(in oklab, var(--material), black 35%);
  position: absolute;
  inset: 2px 0 4px;
  z-index: 1;
  width: 100%;
  min-height: 0;
  padding: 0;
  border-radius: 4px;
  color: #2b2117;
  font-size: 11px;
  font-weight: 600;
  pointer-events: auto;

  /* This line joins a job's shifts across the night. */
  background: linear-gradient(var(--edge), var(--edge)) center / 100% 2px no-repeat;
}

.bar.inspection {
  --material: #34495e;
  color: white;
}

.bar.clashing {
  --edge: var(--alarm);
  z-index: 2;
}

.shift {
  position: absolute;
  inset-block: 0;
  display: flex;
  align-items: center;
  justify-content: safe center;
  overflow: hidden;
  border: 1px solid var(--edge);
  border-radius: 4px;
  background-color: var(--material);
}

.clashing .shift { border-width: 2px }

.flag {
  position: absolute;
  top: -5px;
  left: -6px;
  width: 14px;
  border-radius: 50%;
  background: var(--alarm);
  color: white;
  font-size: 10px;
  line-height: 14px;
  text-align: center;
}
