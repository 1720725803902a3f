.top, .layer-row {
  display: flex;
  flex: 1;
  align-items: center;
  justify-content: space-between;
  gap: 6px;
}

.top { margin-bottom: 6px }
h3 { margin: 0 }

.what {
  flex: 1;
  font-size: 13px;
}

label {
  gap: 5px;
  font-size: 12px;
}
