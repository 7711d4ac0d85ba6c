.desk { display: grid; grid-template-columns: minmax(0, 1fr); gap: 0.6rem; padding: 0.6rem 0.4rem; }
main { display: grid; grid-template-columns: minmax(0, 1fr); gap: inherit; }
.map-room { border-radius: 10px; background: var(--land); box-shadow: var(--lift); overflow: clip; }
.lost { max-width: 30rem; margin: 20vh auto; }

/* Where large text leaves no room beside it, the map is on top, and no taller than the window. */
@media (min-width: 960px) and (min-height: 560px) {
  .map-room { width: min(100%, (100dvh - 5rem) * 1000 / 680); margin-inline: auto; }
}

/* With room to spare, everything fits the window, and the map is as large as that allows. The map
   needs its room in pixels, and the text around it in rems. At the usual size, that's 960 by 560. */
@media (min-width: max(960px, 576px + 24rem)) and (min-height: max(560px, 336px + 14rem)) {
  .desk {
    --section-overflow: hidden auto;
    grid-template: auto minmax(0, 1fr) / minmax(0, 1fr) clamp(21rem, 28vw, 26rem);
    gap: 0.8rem;
    height: 100dvh;
    max-width: max(1180px, 147dvh + 11rem);
    max-height: calc(49vw + 12rem);
    margin: auto;
    padding: 0.8rem 1rem 1rem;
  }

  main { grid-template-rows: minmax(0, 1fr) auto; }

  .map-room {
    --map-width: min(100cqw, 100cqh * 1000 / 680);
    container-type: size;
    display: grid;
    place-items: center;
    width: 100%;
  }
}
