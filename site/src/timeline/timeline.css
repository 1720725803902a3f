.timeline {
  --names: 9rem;
  grid-column: 1 / -1;
  overflow: auto;
  scroll-padding-block: 34px 71px;
  background: var(--card);
  font-size: 12px;
  user-select: none;
}

.sheet {
  position: relative;
  min-width: 78rem;
  min-height: 100%;
}

.backdrop, .overlay {
  position: absolute;
  inset: 0 0 0 var(--names);
  pointer-events: none;
}

.backdrop { background: var(--off-hours) }

.workday { background: var(--card) }

.past {
  border-right: 1px dashed var(--muted-foreground);
  background: #8883;
}

.ruler {
  position: sticky;
  top: 0;
  z-index: 5;
  border-bottom: 1px solid var(--border);
  background: var(--card);
  height: 34px;
}

.day {
  border-left: 1px solid var(--border);
  font-weight: 600;
  line-height: 22px;
  text-align: center;
}

.day small {
  color: var(--muted-foreground);
  font-size: 11px;
  font-weight: 400;
}

.house {
  position: relative;
  border-bottom: 1px solid var(--border);
}

.heading { height: 20px }

.heading button {
  display: block;
  min-height: 0;
  overflow: hidden;
  color: var(--foreground);
  font-size: 12.5px;
  font-weight: 700;
  text-overflow: ellipsis;
  white-space: nowrap;
}

/* The shared rows stay in sight, however many houses scroll past beneath them. */
.pinned {
  position: sticky;
  bottom: 0;
  z-index: 5;
  box-shadow: 0 -1px var(--border);
}

.current { --name-background: var(--selected) }

#days {
  position: absolute;
  inset: 0;
  cursor: ew-resize;
  touch-action: pan-y;
}

.handle {
  position: absolute;
  bottom: -1px;
  width: 42px;
  border-radius: 7px;
  background: var(--primary);
  color: var(--primary-foreground);
  font-size: 10px;
  font-weight: 600;
  line-height: 14px;
  text-align: center;
  translate: -50%;
}

.cursor {
  position: absolute;
  inset-block: 0;
  z-index: 3;
  width: 2px;
  margin-left: -1px;
  background: var(--primary);
  opacity: 0.6;
}

@media (max-width: 640px) {
  .timeline { --names: 7.25rem }
}
