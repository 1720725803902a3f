.timeline {
  --names: 10rem;
  overflow: auto;
  background: var(--card);
  font-size: 12px;
  user-select: none;
}

.sheet {
  position: relative;
  min-width: 70rem;
}

.backdrop {
  position: absolute;
  inset: 0 0 0 var(--names);
  background: var(--off-hours);
}

.workday { background: var(--card) }

.ruler {
  position: sticky;
  top: 0;
  z-index: 5;
  border-bottom: 1px solid var(--border);
  background: var(--card);
  display: grid;
  height: 28px;
}

.day {
  border-left: 1px solid var(--border);
  font-weight: 600;
  line-height: 26px;
  text-align: center;
}

.day small {
  color: var(--muted-foreground);
  font-size: 11px;
  font-weight: 400;
}

.house {
  position: relative;
  border-bottom: 1px solid var(--border);
}

.heading { height: 22px }
