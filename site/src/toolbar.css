header {
  display: flex;
  flex-wrap: wrap;
  align-items: center;
  gap: 2px 8px;
  padding: 6px 8px 6px 14px;
  border-bottom: 1px solid var(--border);
}

h1 {
  display: flex;
  align-items: center;
  gap: 8px;
  margin: 0;
  color: var(--primary-text);
  font-size: 21px;
}

.tools {
  display: flex;
  flex-wrap: wrap;
  margin-left: auto;
}

.weeks {
  display: flex;
  align-items: center;
  gap: 2px;
  font-weight: 600;
}
