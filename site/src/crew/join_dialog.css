.join-dialog { width: 38rem }

.members {
  display: grid;
  gap: 0.75rem;
  padding: 0.75rem 1rem;
  border-radius: var(--radius);
  background: var(--sand);
}

.members li { display: grid }

/* A question can be too long for one line. */
.join-dialog :global([role=option]) { max-width: 35rem; white-space: normal; overflow-wrap: anywhere }
