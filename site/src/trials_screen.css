.board {
  display: grid;
  grid-template-columns: repeat(auto-fit, minmax(15rem, 1fr));
  gap: 1.5rem 1rem;
  align-items: start;
  padding-top: 0.75rem;
}
