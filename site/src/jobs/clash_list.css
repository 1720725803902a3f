.clashes {
  display: grid;
  grid-template: auto minmax(0, 1fr) / minmax(0, 1fr);
  background: var(--background);
}

.counts {
  display: flex;
  align-items: center;
  justify-content: space-between;
  padding-right: 12px;
}

.to-confirm {
  background: color-mix(in srgb, var(--warning) 14%, transparent);
  color: var(--warning);
  font-weight: 700;
}

h2 {
  display: flex;
  align-items: center;
  gap: 7px;
  margin: 0;
  padding: 9px 14px 7px;
  color: var(--destructive);
  font: 700 15px/22px var(--font-sans);
}

.all-clear, .verdict { color: var(--success) }

#cards {
  display: grid;
  align-content: start;
  gap: 8px;
  overflow: auto;
  padding: 1px 12px 12px;
  outline: none;
  font-size: 13px;
  line-height: 1.35;
  overflow-wrap: anywhere;
}

p { margin: 0 }

.job-card {
  display: grid;
  gap: 6px;
  padding: 8px 12px 10px;
  border: 1px solid var(--border);
  border-radius: var(--radius);
  outline: none;
  background: var(--card);
}

.selected { border-color: var(--alarm) }
.selected.tone-plain, .selected.tone-good { border-color: var(--success-mark) }
.selected.tone-doubtful { border-color: var(--warning) }

.heading {
  display: flex;
  flex-wrap: wrap;
  align-items: baseline;
  justify-content: start;
  gap: 0 8px;
  font-size: inherit;
  text-align: start;
}

.heading strong { font-size: 14.5px }
.heading:hover strong { text-decoration: underline }

.damage, .still-home {
  display: grid;
  grid-template-columns: auto 1fr;
  align-items: center;
  gap: 7px;
  padding: 5px 8px;
  border-radius: 4px;
  background: var(--destructive-soft);
  color: var(--destructive);
  font-weight: 600;
}

.offer {
  display: flex;
  flex-wrap: wrap;
  align-items: center;
  justify-content: space-between;
  gap: 4px;
}

.tone-bad .verdict { color: var(--destructive) }
.caution, .tone-doubtful .verdict { color: var(--warning) }

/* In one column the cards go last, or they'd push the timeline about in the middle of a drag. */
@media (max-width: 1000px) {
  .clashes { order: 1 }
}
