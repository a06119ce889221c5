.offers { flex-grow: 4 }

/* The guide holds this up for a crowd to read. */
.enlarged { width: 64rem; padding: clamp(1.5rem, 6vw, 4rem); text-align: center }
.enlarged .eyebrow { font-size: 1.25rem }
.enlarged .question { font-size: clamp(2rem, 6vw, 4rem); margin-block: 0.5em }
