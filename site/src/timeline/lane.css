/* Every job has a tier as wide as the track, so only what's in one may take the pointer. */
.tier {
  position: absolute;
  inset-inline: 0;
  pointer-events: none;
}

.drying {
  top: auto;
  bottom: 1px;
  height: 7px;
  border-radius: 0 4px 4px 0;
  background: var(--drying-stripes);
  pointer-events: auto;
}

.bar {
  --edge: color-mix(in oklab, var(--material), black 35%);
  position: absolute;
  inset: 2px 0 4px;
  z-index: 1;
  width: 100%;
  min-height: 0;
  padding: 0;
  border-radius: 4px;
  color: #2b2117;
  font-size: 11px;
  font-weight: 600;
  cursor: grab;
  pointer-events: auto;

  /* This line joins a job's shifts across the night. */
  background: linear-gradient(var(--edge), var(--edge)) center / 100% 2px no-repeat;
}

.bar.inspection {
  --material: #34495e;
  color: white;
}

.bar.clashing {
  --edge: var(--alarm);
  z-index: 2;
}

/* Shifts come and go as a bar is dragged, and a touch that began on one would be lost with it. */
.bar > * { pointer-events: none }

.shift {
  position: absolute;
  inset-block: 0;
  display: flex;
  align-items: center;
  justify-content: safe center;
  overflow: hidden;
  border: 1px solid var(--edge);
  border-radius: 4px;
  background-color: var(--material);
}

.clashing .shift { border-width: 2px }

.flag {
  position: absolute;
  top: -5px;
  left: -6px;
  width: 14px;
  border-radius: 50%;
  background: var(--alarm);
  color: white;
  font-size: 10px;
  line-height: 14px;
  text-align: center;
}

.recorded { cursor: pointer }

.recorded .flag {
  display: grid;
  place-items: center;
  left: -4px;
  width: 12px;
  height: 12px;
  background: #1e8449;
}

.flag.failed { background: var(--alarm) }

.buried .shift {
  background-image: repeating-linear-gradient(135deg, #d92d2050 0 3px, transparent 3px 7px);
}

.chosen .shift { box-shadow: 0 0 0 1px var(--card), 0 0 0 2.5px var(--foreground) }

.bar.held {
  z-index: 6;
  cursor: grabbing;
}

.landing {
  position: absolute;
  top: calc(100% + 5px);
  left: 50%;
  translate: -50%;
  padding: 1px 6px;
  border-radius: 4px;
  background: var(--foreground);
  color: var(--card);
  white-space: nowrap;
}

.opening {
  inset-block: 1px 3px;
  border: 2px dashed var(--success-mark);
  border-radius: 5px;
  background: color-mix(in srgb, var(--success-mark) 14%, transparent);
}

.zone { flex: 1 }

.elsewhere {
  min-height: 18px;
  padding: 0 5px;
  font-size: 11px;
}
