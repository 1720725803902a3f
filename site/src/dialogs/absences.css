.absences {
  display: grid;
  gap: 10px;
  padding-block: 14px;
  border-block: 1px solid var(--border);
}

h3, ul, li { margin: 0 }

ul, form {
  display: flex;
  flex-flow: row wrap;
  align-items: center;
  gap: 8px 16px;
  max-width: none;
  padding: 0;
  list-style: none;
}

.absence, .hour-field {
  display: flex;
  align-items: center;
  gap: 6px;
}

.absence {
  padding-left: 12px;
  border: 1px dashed var(--away);
  border-radius: 16px;
  background: color-mix(in srgb, var(--away) 12%, transparent);
}

select { width: auto }
