@import "stet/look";

@palette { color: #c92a62 }

/* The page has three layouts, which are all in this file:

     Two columns        The chair is on the left, and the station is a little wider, on the right.
     One column         Upright, up to 860 pixels wide. The chair is pinned above the station.
     Two equal columns  On its side, up to 779. The counter needs half of the width for its row.

   Whatever the layout, the parts get more compact as the window narrows, each in its own sheet:

     Up to 1100  The cart's labels go under its rollers.
     Up to 1000  The counter's buttons are smaller.
     Up to 860   It's a small screen, for the sign, the mirror's frame, the notes and the tools.

   Last, at the foot of this file, they're squeezed to fit the narrowest columns. */

:root {
  /* What's scrolled into view stops clear of the pinned tools. In two rows they're up to 134 pixels
     high, and they stand 6 above the window's foot. */
  scroll-padding-bottom: 140px;
  --ink: #3a1f47;
  --cream: #fff7ea;
  --rose: #ee7f9f;
  --alarm: #c8202f;
  --leaf: #13704f;
  --stage-height: clamp(17rem, 100dvh - 84px, 60rem);
  --radius: 10px;
  --font-heading: Georgia, "Liberation Serif", serif;
}

body {
  color: var(--ink);
  background: repeating-linear-gradient(90deg, #fde4e6 0 44px, #fcd9de 44px 88px);
}

.salon {
  display: grid;
  grid-template-rows: auto 1fr;
  min-height: 100dvh;
  color: var(--ink);
  background: none;
}

.salon > main {
  display: grid;
  grid-template-columns: minmax(0, 1fr) minmax(0, 1.12fr);
  align-items: start;
  gap: 24px;
  width: 100%;
  max-width: 1560px;
  margin: 0 auto;
  padding: 12px 24px 16px;
}

/* The mirror stays in view while the bench scrolls, since each roller is judged against it. */
.chair {
  position: sticky;
  top: 12px;
  z-index: 5;
  display: grid;
  grid-template: minmax(0, 1fr) auto / minmax(0, 1fr);
  gap: 14px;
  height: var(--stage-height);
}

.station {
  display: grid;
  grid-template: auto auto 1fr auto / minmax(0, 1fr);
  gap: 10px;
  min-height: var(--stage-height);
}

dialog {
  border: 2px solid var(--ink);
  border-radius: 16px;
  color: var(--ink);
  background: var(--cream);
}

dialog header { display: flex; align-items: center; gap: 12px; margin-bottom: 12px; }
dialog header > * { margin: 0; }
dialog header h2 { margin-right: auto; font-size: 1.45rem; font-style: italic; }

/* One column. */
@media (max-width: 860px) and (orientation: portrait) {
  :root {
    --stage-height: 45dvh;
    scroll-padding-top: var(--stage-height);
  }

  .station { gap: 6px; }

  .salon > main {
    display: block;
    padding: 0 10px 16px;
  }

  .chair {
    top: 0;
    gap: 8px;
    margin: 0 -10px;
    padding: 8px 10px;
    background: #fde4e6;
  }
}

/* Two equal columns. */
@media (max-width: 779px) and (orientation: landscape) {
  .salon > main {
    grid-template-columns: repeat(2, minmax(0, 1fr));
    gap: 14px;
    padding-inline: 8px;
  }
}

/* The narrowest columns are those on a phone under 360 pixels wide, and the two equal ones. Each
   selector begins with .salon so as to outrank its part's own sheet. */
@media (max-width: 359px), (max-width: 779px) and (orientation: landscape) {
  /* The cart's labels stay in their trays. */
  .salon .cart { gap: 0; padding: 4px; }
  .salon .tray { padding-inline: 0; font-size: 11px; }
  .salon .tray small { white-space: normal; }

  /* The counter keeps to one row, which leaves more of the screen for the mirror. */
  .salon .counter { gap: 4px; }
  .salon .counter :is(.big, .quiet) { font-size: 0.9rem; }
  .salon .counter .round { width: 34px; min-width: 0; }
  .salon .counter :is(.big, .peek) { padding-inline: 5px; }
  .salon .counter .big svg { display: none; }

  /* The seven tools in a row share what width there is. */
  .salon .tools { padding-inline: 6px; }
  .salon .tools .controls { grid-template-columns: minmax(0, 4fr) minmax(0, 3fr); column-gap: 8px; }
}
