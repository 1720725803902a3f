/* The house and the timeline share the window, so that a drag in one can be watched in the other. */
.planner {
  display: grid;
  grid-template: auto minmax(0, 1fr) / minmax(0, 1fr);
  height: 100dvh;
  min-height: 36rem;
}

main {
  display: grid;
  grid-template: minmax(19.5rem, 1fr) minmax(0, 26.5rem) / minmax(0, 1fr) clamp(21rem, 29%, 30rem);
  gap: 1px;
  background: var(--border);
}

@media (max-width: 1000px) {
  .planner { height: auto }
  main { grid-template: none / minmax(0, 1fr) }
}
