/* An address may have no spaces to wrap at. */
.job-table :global(td) { overflow-wrap: anywhere }

@media screen {
  .job-table { max-height: 62dvh }
}
