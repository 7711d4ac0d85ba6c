.parcel {
  display: grid;
  place-items: center;
  width: max(16px, 2.9cqw);
  height: max(16px, 2.9cqw);
  border: 1px solid var(--navy);
  border-radius: 22%;
  background: var(--gold);
  color: var(--navy);
}

.parcel :global(svg) { width: 80%; height: 80%; }
