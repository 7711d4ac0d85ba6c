/* A line is ruled under the streets that have to be added up, as on a bill. */
.stop { flex-wrap: wrap; row-gap: 0.2rem; }
.due { width: 100%; border-top: 2px solid var(--gold); font-size: 0.8rem; text-align: end; }
