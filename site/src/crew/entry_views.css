.entry-form { gap: 0.5rem; max-width: none }
.entry-form .grow { flex-basis: 14rem }
.entry-form input { width: 100% }

.recorded {
  display: grid;
  gap: 0.4rem;
  padding: 0.75rem 1rem;
  border-radius: var(--radius);
  background: var(--sand);
}

.recorded .badge { margin-inline-end: auto; background: var(--card) }
