@media screen {
  .job-table { max-height: 62dvh }
}
