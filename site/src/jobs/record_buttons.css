.recording {
  display: flex;
  gap: 6px;
}
