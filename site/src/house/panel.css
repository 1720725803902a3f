.panel {
  display: grid;
  grid-template: auto minmax(0, 1fr) / minmax(0, 1fr);
  background: var(--card);
}

header {
  display: flex;
  align-items: center;
  gap: 4px;
  padding-inline: 14px 8px;
  border-bottom: 1px solid var(--border);
}

.houses {
  flex: 1;
  min-width: 0;
  border: 0;
  box-shadow: none;
}

.body {
  display: grid;
  grid-template: minmax(0, 1fr) / minmax(0, 1fr) clamp(17.5rem, 31%, 24rem);
  margin: 0;
  padding: 0;
}

.picture {
  display: grid;
  grid-template: minmax(0, 1fr) auto / minmax(0, 1fr);
}

.scrubber {
  display: flex;
  align-items: center;
  gap: 10px;
  padding: 5px 14px;
}

.when {
  flex: 0 0 9.5em;
  font-variant-numeric: tabular-nums;
  white-space: nowrap;
}

input {
  flex: 1;
  min-width: 0;
}

@media (max-width: 640px) {
  .body { grid-template: none / minmax(0, 1fr) }
}
