.panel {
  display: grid;
  grid-template: auto minmax(0, 1fr) / minmax(0, 1fr);
  background: var(--card);
}

header {
  display: flex;
  flex-wrap: wrap;
  align-items: center;
  gap: 4px;
  padding-inline: 14px 8px;
  border-bottom: 1px solid var(--border);
}

.houses {
  flex: 1 1 20rem;
  min-width: 0;
  border: 0;
  box-shadow: none;
}

.body {
  display: grid;
  grid-template: minmax(0, 1fr) / minmax(0, 1fr) clamp(22.5rem, 42%, 26rem);
  margin: 0;
  padding: 0;
}

.picture {
  display: grid;
  grid-template: minmax(0, 1fr) auto / minmax(0, 1fr);
}

.scrubber {
  display: flex;
  align-items: center;
  gap: 10px;
  padding: 5px 14px;
}

.when {
  flex: 0 0 9.5em;
  font-variant-numeric: tabular-nums;
  white-space: nowrap;
}

input {
  flex: 1;
  min-width: 0;
}

.empty {
  align-content: center;
  justify-content: center;
  border: 0;
  border-radius: 0;
  background: var(--card);
}

@media (max-width: 640px) {
  .body { grid-template: none / minmax(0, 1fr) }
}
