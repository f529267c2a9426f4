/* The frame's dotted outline is a row of light bulbs. Its largest radius, less its border and the
   canvas's inset, is `corner_radius` in paint/tagging.stet, which keeps the tags out of the corners.
   So if you change any of the three, change that too. */
.mirror {
  position: relative;
  min-height: 0;
  border: 20px solid var(--rose);
  border-radius: 72px 72px 26px 26px;
  outline: 10px dotted #fff6cf;
  outline-offset: -15px;
  background:
    linear-gradient(115deg, transparent 12%, #fff5 12% 22%, transparent 22% 25%, #fff5 25% 27%, transparent 27%),
    radial-gradient(circle at 50% 55%, #f6fffc, #c6ebe4);
  box-shadow: 0 0 0 3px var(--ink), inset 0 0 0 3px var(--ink), 0 12px 24px #3a1f4733;
  overflow: hidden;
}

canvas {
  position: absolute;
  inset: 3px;
  width: calc(100% - 6px);
  height: calc(100% - 6px);
}

/* On a small screen, a thinner frame leaves more of the glass. */
@media (max-width: 860px) {
  .mirror {
    border-width: 10px;
    border-radius: 36px 36px 16px 16px;
    outline-width: 5px;
    outline-offset: -7px;
  }
}
