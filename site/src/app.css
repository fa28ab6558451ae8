.story { display: grid; grid-template-columns: clamp(19rem, 36vw, 36rem) minmax(0, 1fr); }
.chapters { grid-area: 1 / 1; }

#stage, .contents { position: sticky; top: 0; grid-area: 1 / 2; height: 100svh; }
.contents { z-index: 3; justify-self: end; }

#stage {
  z-index: 2;
  display: grid;
  grid-template: minmax(0, 1fr) auto / minmax(0, 1fr);
  background: #0d1b30;
}

@media (max-width: 860px) and (orientation: portrait) {
  .story { display: flex; flex-direction: column; }
  .contents { display: none; }
  #stage { order: -1; height: 50svh; box-shadow: 0 6px 16px #0008; }

  /* Whatever a link or the Tab key scrolls to comes up below the stage, even when the scroll is
     rounded to a whole pixel. */
  .chapters :global(*) { scroll-margin-top: calc(50svh + 1px); }
}
