.begun {
  display: grid;
  gap: 0.3rem;
  padding: 0 0.4rem 0.9rem;
  font-size: 0.875rem;
  line-height: 1.25;
}

p { grid-column: 1 / -1; margin: 0; }
.begun:not(:has(:focus-visible)) .keys { display: none; }

a {
  display: grid;
  place-content: center;
  min-height: 44px;
  border: 1px solid var(--border);
  border-radius: 8px;
  color: inherit;
  text-align: center;
  text-decoration: none;
}

a:hover { background: var(--shade); }
