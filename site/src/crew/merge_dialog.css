.listing-summary {
  display: grid;
  padding: 0.75rem 1rem;
  border-radius: var(--radius);
  background: var(--sand);
  overflow-wrap: anywhere;
}
