.frame { max-width: calc(100vw - 16px) }

@media screen {
  .frame {
    max-height: 92dvh;
    margin-top: 4dvh;
  }
}

@media print {
  .title button { display: none }
}

.title {
  display: flex;
  align-items: center;
  justify-content: space-between;
  gap: 12px;
}

h2 {
  margin: 0;
  font-size: 22px;
}

.contents {
  display: grid;
  grid-template-columns: minmax(0, 1fr);
  gap: 14px;
  margin-top: 12px;
}

.contents > :global(*) { margin: 0 }
