.submission { display: flex; flex-wrap: wrap; align-items: center; gap: 1rem }
.words { flex: 1 1 24rem; min-width: 0; --gap: 0.3rem }
.asked { font-style: italic; overflow-wrap: anywhere }
.below { flex-basis: 100% }
