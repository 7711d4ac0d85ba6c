/* A click goes through to the sign or corner that the rider is passing. */
.passing { pointer-events: none; }

.bicycle {
  display: grid;
  place-items: center;
  width: 1.7em;
  height: 1.7em;
  border: 0.08em solid var(--navy);
  border-radius: 50%;
  background: var(--gold);
  color: var(--navy);
  font-size: max(16px, 2.8cqw);
  box-shadow: var(--lift);
}
