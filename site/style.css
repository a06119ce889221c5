@import "stet/look";

/* Madder red, indigo and sand, as in a block print from Bagru. */
@palette { color: #a8341f; gray: warm }

:root {
  --font-heading: "Iowan Old Style", "Palatino Linotype", Georgia, "Noto Serif", "Liberation Serif", serif;
  --font-size: 16px;
  --sand: light-dark(#f8edd8, #2b241b);
  --sand-edge: light-dark(#d8bd8c, #65543a);
  --indigo: light-dark(#27407f, #a3b8f0);
}

.short-form { max-width: 30rem }
.way-out { text-align: center }
.sign-in { width: 100%; max-width: 24rem; margin-inline: auto }
.signed-out { visibility: hidden }
.sign-in-again { width: 26rem; border: 0; background: none; box-shadow: none }
.sign-in-again[open] { display: grid; gap: 1rem }
.sign-in-again > .row { order: -1 }
.sign-in-again::backdrop { background: var(--background) }
