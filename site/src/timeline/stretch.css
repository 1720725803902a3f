.line {
  display: grid;
  grid-template-columns: var(--names) 1fr;
}

.name {
  position: sticky;
  left: 0;
  z-index: 4;
  display: flex;
  align-items: center;
  gap: 4px;
  min-width: 0;
  padding: 0 6px 0 14px;
  border-right: 1px solid var(--border);
  background: var(--name-background, var(--card));
  color: var(--muted-foreground);
  white-space: nowrap;
}

.track { position: relative }

:where(.stretch) {
  position: absolute;
  top: 0;
  bottom: 0;
}
