.waits :global(td) {
  height: auto;
  padding-block: 4px;
}

input {
  width: 8.5em;
  min-height: 28px;
  padding-block: 0;
}
