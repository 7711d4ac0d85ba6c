.map {
  position: relative;
  container-type: inline-size;
  width: var(--map-width, 100%);
  user-select: none;
}

svg {
  display: block;
  width: 100%;
  border-radius: 10px;
  background: var(--land);
  box-shadow: var(--lift);
}
