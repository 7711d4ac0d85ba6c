.desk { display: grid; grid-template-columns: minmax(0, 1fr); gap: 0.6rem; padding: 0.6rem 0.4rem; }
main { display: grid; grid-template-columns: minmax(0, 1fr); gap: inherit; }
.map-room { border-radius: 10px; background: var(--land); box-shadow: var(--lift); overflow: clip; }
.lost { max-width: 30rem; margin: 20vh auto; }

/* The map's width over its height, which is a Plan's `size` in atlas/district.stet. */
.map-room { --map-shape: 1000 / 680; }

/* Where large text leaves no room beside it, the map is on top, and no taller than the window. */
@media (min-width: 960px) and (min-height: 560px) {
  .map-room { width: min(100%, (100dvh - 5rem) * var(--map-shape)); margin-inline: auto; }
}

/* With room to spare, everything fits the window, and the map is as large as that allows. The map
   needs its room in pixels, and the text around it in rems. At the usual size, that's 960 by 560. */
@media (min-width: max(960px, 576px + 24rem)) and (min-height: max(560px, 336px + 14rem)) {
  .desk {
    --section-overflow: hidden auto;
    grid-template: auto minmax(0, 1fr) / minmax(0, 1fr) clamp(21rem, 28vw, 26rem);
    gap: 0.8rem;
    height: 100dvh;
    margin: auto;
    padding: 0.8rem 1rem 1rem;

    /* These two stop the desk growing once the map can't, or it would float in empty land. Both are
       rounded. The masthead, the bar and their gaps take about 12rem of the height.

       In a wide window the map is 100dvh − 12rem high and 1.47 times as wide, which is
       147dvh − 18rem. The sidebar and the gaps add 29rem. A short window still gets 1180px, in
       which the bar's tools fit beside its report. */
    max-width: max(1180px, 147dvh + 11rem);

    /* In a tall window the map has the 72vw that the sidebar leaves, and is 0.68 times as high. */
    max-height: calc(49vw + 12rem);
  }

  main { grid-template-rows: minmax(0, 1fr) auto; }

  .map-room {
    --map-width: min(100cqw, 100cqh * var(--map-shape));
    container-type: size;
    display: grid;
    place-items: center;
    width: 100%;
  }
}
