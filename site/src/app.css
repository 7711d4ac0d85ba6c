.desk { display: grid; grid-template-columns: minmax(0, 1fr); gap: 0.6rem; padding: 0.6rem 0.4rem; }
main { display: grid; grid-template-columns: minmax(0, 1fr); gap: inherit; }
.map-room { border-radius: 10px; background: var(--land); box-shadow: var(--lift); overflow: clip; }
.lost { max-width: 30rem; margin: 20vh auto; }

/* With room to spare, everything fits the window, and the map is as large as that allows. */
@media (min-width: 960px) and (min-height: 560px) {
  .desk {
    --section-overflow: hidden auto;
    grid-template: auto minmax(0, 1fr) / minmax(0, 1fr) clamp(21rem, 28vw, 26rem);
    gap: 0.8rem;
    height: 100dvh;
    max-width: max(1180px, 147dvh + 11rem);
    max-height: calc(49vw + 12rem);
    margin: auto;
    padding: 0.8rem 1rem 1rem;
  }

  main { grid-template-rows: minmax(0, 1fr) auto; }

  .map-room {
    --map-width: min(100cqw, 100cqh * 1000 / 680);
    container-type: size;
    display: grid;
    place-items: center;
  }
}
