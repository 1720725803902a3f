@media screen {
  .due-table { max-height: 62dvh }
}
