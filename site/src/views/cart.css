.cart {
  display: grid;
  grid-auto-columns: minmax(0, 1fr);
  grid-auto-flow: column;
  gap: 6px;
  padding: 6px;
  border: 2px solid var(--ink);
  border-radius: 16px;
  background: #bfe8e0;
}

.tray {
  display: flex;
  align-items: center;
  justify-content: center;
  gap: 8px;
  min-height: 52px;
  padding: 2px 4px;
  border: 2px solid transparent;
  border-radius: 10px;
  color: var(--ink);
  line-height: 1.25;
  white-space: nowrap;
  cursor: grab;
  touch-action: none;
  user-select: none;
}

.tray[aria-pressed="true"] { border-color: var(--ink); background: white; }
.tray b { letter-spacing: -0.03em; }
.tray small { display: block; color: inherit; font-size: 11px; }
.tray.bare .barrel { opacity: 0.3; }

.barrel {
  display: block;
  flex: none;
  width: calc(8px + var(--girth) * 8px);
  aspect-ratio: 1;
  border: 2px solid var(--ink);
  border-radius: 50%;
  background-image:
    radial-gradient(circle, var(--ink) 0 20%, transparent 22%),
    repeating-conic-gradient(#fff8 0 15deg, transparent 15deg 45deg);
}

.carried {
  position: fixed;
  z-index: 20;
  translate: -50% -50%;
  pointer-events: none;
}

/* Four trays have no room for their labels beside their rollers. */
@media (max-width: 1100px) {
  .tray { flex-direction: column; justify-content: end; gap: 2px; text-align: center; font-size: 13px; }
  .tray small { font-size: 10px; }
  .barrel { width: calc(8px + var(--girth) * 5px); }
}
