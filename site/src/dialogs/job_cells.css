/* An address may have no spaces to wrap at. */
:global(.job-table td), :global(.due-table td) { overflow-wrap: anywhere }

@media screen {
  :global(.job-table), :global(.due-table) { max-height: 62dvh }
}
