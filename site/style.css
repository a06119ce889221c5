@import "stet/look";

/* Madder red, indigo and sand, as in a block print from Bagru. */
@palette { color: #a8341f; gray: warm }

:root {
  --font-heading: "Iowan Old Style", "Palatino Linotype", Georgia, "Noto Serif", "Liberation Serif", serif;
  --font-size: 16px;
  --sand: light-dark(#f8edd8, #2b241b);
  --sand-edge: light-dark(#d8bd8c, #65543a);
  --indigo: light-dark(#27407f, #a3b8f0);
}

.short-form { max-width: 30rem }
.search { flex: 0 1 20rem; width: 20rem; max-width: 100% }
.count { margin-inline-start: 0.35em; padding-block: 0 }
.way-out { text-align: center }
.sign-in { width: 100%; max-width: 24rem; margin-inline: auto }
.signed-out { visibility: hidden }
.sign-in-again { width: 26rem; border: 0; background: none; box-shadow: none }
.sign-in-again[open] { display: grid; gap: 1rem }
.sign-in-again > .row { order: -1 }
.sign-in-again::backdrop { background: var(--background) }

/* A dialog scrolls to whatever has the focus, so one that can be tall gives that to its first line.
   A confirmation gives it to a button, so there only the words between title and buttons scroll. */
dialog [autofocus][tabindex="-1"] { outline: none }
dialog.confirm[open] { display: flex; flex-direction: column }
dialog.confirm > p { overflow-y: auto }

/* These are shared by the crew's screens and the public board. */
h1 { font-size: 2rem }
h2 { font-family: var(--font-heading); font-size: 1.5rem }
.card.stack > :where(p, h3), .card .stack > *, .recorded > * { margin-block: 0 }
label [role=combobox] { width: 100% }
.columns { align-items: start }
.grow { flex: 1 1 0; min-width: 0; max-width: none }
.bare { list-style: none; margin: 0; padding: 0 }
.eyebrow { color: var(--primary-text); font-size: 0.875rem; font-weight: 600 }
.said, .question { white-space: pre-line }
.said, .question, .eyebrow, .halt, small, h1, h2 { overflow-wrap: anywhere }
.question { font: 600 1.35rem / 1.3 var(--font-heading) }

/* A question travels on a card with a printed border along its top. */
.postcard {
  padding-top: 1.6rem;
  background:
    conic-gradient(from -45deg at 50% 100%, var(--primary) 90deg, transparent 0) 0 0 / 16px 8px repeat-x,
    var(--card);
  break-inside: avoid;
}

.cards { display: grid; grid-template-columns: repeat(auto-fill, minmax(min(19rem, 100%), 1fr)); gap: 1rem }
.map-frame { border: 1px solid var(--border); border-radius: var(--radius); overflow: hidden }
.stats dd { font-family: var(--font-heading); color: var(--indigo) }

@media print {
  .screen-only, .map-frame button { display: none }
}
