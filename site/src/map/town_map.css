.map {
  position: relative;
  container-type: inline-size;
  width: var(--map-width, 100%);
  user-select: none;
}

.ground { display: block; width: 100%; overflow: visible; }

/* What moves has its own layer, so that the landscape isn't painted again for every frame. */
.traffic { position: absolute; inset: 0; width: 100%; will-change: transform; }
