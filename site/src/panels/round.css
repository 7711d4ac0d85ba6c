hgroup { outline: none; }
h2 { font-size: 1.45rem; }
p { margin: 0; }
.parcels { font-weight: 700; }
.parcels span { font-size: 0.8rem; font-weight: 400; text-align: end; }
.itinerary { padding: 0.6rem 0.75rem; border-radius: 8px; background: var(--shade); }

/* A line is ruled under the streets that have to be added up, as on a bill. */
.stop { flex-wrap: wrap; row-gap: 0.2rem; }
.due { width: 100%; border-top: 2px solid var(--gold); font-size: 0.8rem; text-align: end; }

form { display: grid; gap: 0.5rem; }
form button { width: 100%; }
fieldset { display: grid; grid-template-columns: 1fr 1fr; gap: 0.5rem 0.75rem; margin: 0; padding: 0; border: 0; }
input { width: 100%; min-width: 0; }
