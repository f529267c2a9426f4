.speech {
  position: relative;
  display: flex;
  flex-wrap: wrap;
  align-items: center;
  justify-content: space-between;
  gap: 2px 12px;
  padding: 8px 16px 10px;
  border: 2px solid var(--ink);
  border-radius: 16px;
  background: white;
}

/* The bubble's tail points at the mirror. */
.speech::before {
  content: "";
  position: absolute;
  top: 44px;
  left: -10px;
  width: 16px;
  height: 16px;
  border: solid var(--ink);
  border-width: 0 0 2px 2px;
  background: white;
  rotate: 45deg;
}

h2 { margin: 0; font-size: 1.45rem; font-style: italic; }
p { margin: 0; }
.share { margin-right: auto; color: var(--ink); }
.remark { width: 100%; }
.tally { color: var(--alarm); }
.score { display: flex; align-items: center; gap: 6px; font-size: 13px; }

.stars { display: inline-flex; gap: 1px; color: #3a1f4755; }
.stars span { display: flex; }
.stars :global(svg) { width: 20px; height: 20px; }
.earned :global(svg) { color: var(--ink); fill: #ffcf33; }

/* In one column, the mirror isn't beside the bubble. */
@media (max-width: 860px) and (orientation: portrait) {
  .speech::before { display: none; }
  h2 { font-size: 1.15rem; }
}
