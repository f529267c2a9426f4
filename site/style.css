@import "stet/look";

@palette { color: #c92a62 }

:root {
  scroll-padding-bottom: 140px;
  --ink: #3a1f47;
  --cream: #fff7ea;
  --rose: #ee7f9f;
  --alarm: #c8202f;
  --leaf: #13704f;
  --stage-height: clamp(17rem, 100dvh - 84px, 60rem);
  --radius: 10px;
  --font-heading: Georgia, "Liberation Serif", serif;
}

body {
  color: var(--ink);
  background: repeating-linear-gradient(90deg, #fde4e6 0 44px, #fcd9de 44px 88px);
}

.salon {
  display: grid;
  grid-template-rows: auto 1fr;
  min-height: 100dvh;
  color: var(--ink);
  background: none;
}

.salon > main {
  display: grid;
  grid-template-columns: minmax(0, 1fr) minmax(0, 1.12fr);
  align-items: start;
  gap: 24px;
  width: 100%;
  max-width: 1560px;
  margin: 0 auto;
  padding: 12px 24px 16px;
}

/* The mirror stays in view while the bench scrolls, since each roller is judged against it. */
.chair {
  position: sticky;
  top: 12px;
  z-index: 5;
  display: grid;
  grid-template: minmax(0, 1fr) auto / minmax(0, 1fr);
  gap: 14px;
  height: var(--stage-height);
}

.station {
  display: grid;
  grid-template: auto auto 1fr auto / minmax(0, 1fr);
  gap: 10px;
  min-height: var(--stage-height);
}

dialog {
  border: 2px solid var(--ink);
  border-radius: 16px;
  color: var(--ink);
  background: var(--cream);
}

dialog header { display: flex; align-items: center; gap: 12px; margin-bottom: 12px; }
dialog header > * { margin: 0; }
dialog header h2 { margin-right: auto; font-size: 1.45rem; font-style: italic; }

@media (max-width: 860px) and (orientation: portrait) {
  :root {
    --stage-height: 45dvh;
    scroll-padding-top: var(--stage-height);
  }

  .station { gap: 6px; }

  .salon > main {
    display: block;
    padding: 0 10px 16px;
  }

  .chair {
    top: 0;
    gap: 8px;
    margin: 0 -10px;
    padding: 8px 10px;
    background: #fde4e6;
  }
}

@media (max-width: 779px) and (orientation: landscape) {
  .salon > main {
    grid-template-columns: repeat(2, minmax(0, 1fr));
    gap: 14px;
    padding-inline: 8px;
  }
}
