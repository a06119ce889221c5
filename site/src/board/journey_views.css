.heading { --gap: 0.3rem }
.heading a, .halt { text-decoration: none }
.heading a:hover, .halt:hover { text-decoration: underline }
.question a { color: inherit }
.speaker { display: block }
.given-to a { color: var(--muted-foreground); font-style: italic }
.said:has(+ .given-to) { margin-bottom: 0 }
.last { margin-top: auto; font-size: 0.9rem }
.riding p { margin-block: 0 }
.in-line { color: var(--indigo); font-weight: 600 }
.excerpt { display: -webkit-box; -webkit-box-orient: vertical; -webkit-line-clamp: 4; overflow: hidden }

/* This is shaped like the yellow-capped stones along India's highways. */
.milestone {
  padding: 0.6rem 0.6rem 0.1rem;
  border: 1px solid var(--sand-edge);
  border-radius: 1rem 1rem 2px 2px;
  background: linear-gradient(#f0b429 0.55rem, transparent 0);
  font-size: 0.85rem;
  font-weight: 700;
  white-space: nowrap;
}

.road li {
  position: relative;
  display: grid;
  gap: 0.25rem;
  margin-inline-start: 6px;
  padding-inline-start: 1.25rem;
  padding-bottom: 1rem;
  border-inline-start: 2px dashed var(--sand-edge);
}

.road li:last-child { padding-bottom: 0; border-color: transparent }

.road li::before {
  content: "";
  position: absolute;
  top: 0.4rem;
  inset-inline-start: -7px;
  border: 6px solid var(--indigo);
  border-radius: 50%;
}

.halt { color: var(--indigo); font-weight: 700 }
.beside { margin: 0 }

@media screen and (min-width: 64rem) {
  .beside { position: sticky; top: 5rem }
}

@media print {
  .beside { max-width: 11cm }
}
