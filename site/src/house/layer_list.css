/* Each zone's name is beside its layers, which leaves the height for those. */
.layers {
  display: grid;
  grid-template-columns: min-content minmax(0, 1fr);
  align-content: start;
  gap: 7px 2px;
  overflow: auto;
  padding: 6px 4px 4px 10px;
  font-size: 12.5px;
}

h3 {
  margin: 0;
  color: var(--muted-foreground);
  font: 600 10.5px/19px var(--font-sans);
  letter-spacing: 0.07em;
  text-transform: uppercase;
}

p { margin: 0 6px }

ol {
  margin: 0;
  padding: 0;
  list-style: none;
}

li { margin: 0 }

.layer {
  display: flex;
  align-items: center;
  gap: 6px;
  width: 100%;
  min-height: 19px;
  padding: 0 6px;
  border-radius: 4px;
  font-size: inherit;
  line-height: 17px;
  white-space: nowrap;
}

.layer:hover { background: var(--secondary) }
.layer.buried { background: var(--destructive-soft) }

.pin {
  flex: 0 0 17px;
  border: 1px solid #0005;
  border-radius: 50%;
  background: var(--material);
  color: #2b2117;
  font-size: 10px;
  font-weight: 700;
  line-height: 15px;
  text-align: center;
}

.material {
  text-align: start;
  white-space: normal;
}

.fate {
  padding: 0 5px;
  border: 1px solid var(--alarm);
  border-radius: 3px;
  background: var(--alarm);
  color: white;
  font-size: 10px;
  font-weight: 600;
  line-height: 14px;
}

.fate.torn {
  border-style: dashed;
  background: none;
  color: var(--destructive);
}

.progress {
  margin-left: auto;
  font-size: 11.5px;
}

.stage-planned { color: var(--muted-foreground) }

.stage-planned .pin {
  border: 1px dashed;
  background: none;
  color: inherit;
}

.stage-drying .progress { color: light-dark(#17649e, #7cc0f2) }
.stage-uninspected .progress { color: var(--warning) }
.stage-failed .progress { color: var(--destructive); font-weight: 600 }
.stage-done .progress { color: var(--success) }
.stage-done.due .progress { color: var(--warning) }
.stage-done.buried .progress { color: var(--destructive) }
