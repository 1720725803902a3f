.fields {
  display: flex;
  flex-wrap: wrap;
  gap: 4px;
  margin-top: 2px;
  padding-top: 8px;
  border-top: 1px solid var(--border);
}

select {
  flex: auto;
  width: auto;
  min-height: 28px;
  padding: 0 22px 0 7px;
  font-size: 12px;
}
