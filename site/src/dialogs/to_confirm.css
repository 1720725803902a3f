/* An address may have no spaces to wrap at. */
.due-table :global(td) { overflow-wrap: anywhere }

@media screen {
  .due-table { max-height: 62dvh }
}
