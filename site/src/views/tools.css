/* When its height is held, tools that need more spill upward, over the bench. */
.foot {
  position: sticky;
  bottom: 6px;
  z-index: 4;
  display: grid;
  grid-template: max-content / minmax(0, 1fr);
  align-content: end;
}

.tools {
  display: grid;
  align-content: center;
  min-height: 80px;
  padding: 6px 12px 8px;
  border: 2px solid var(--ink);
  border-radius: 16px;
  outline: none;
  background: white;
}

.controls {
  display: flex;
  flex-wrap: wrap;
  justify-content: space-between;
  gap: 2px 10px;
}

fieldset { display: flex; flex-direction: row; gap: 3px; margin: 0; padding: 0; border: 0; }
legend { margin-bottom: 2px; padding: 0; font-size: 12px; font-weight: 600; }

button {
  width: 38px;
  height: 38px;
  min-height: 0;
  padding: 0;
  border: 1.5px solid #3a1f4755;
  color: var(--ink);
  background: var(--cream);
}

button[aria-pressed="true"] { border-color: var(--ink); color: white; background: var(--ink); }

.swatch {
  flex: none;
  width: calc(6px + var(--girth) * 6px);
  aspect-ratio: 1;
  border: 1.5px solid var(--ink);
  border-radius: 50%;
}

.dial {
  position: relative;
  display: grid;
  place-items: center;
  width: 28px;
  height: 28px;
  font-size: 12px;
  font-weight: 700;
}

.dial::before {
  content: "";
  position: absolute;
  inset: 0;
  border: 3px solid;
  border-radius: 50%;
  mask: conic-gradient(from 270deg, black calc(var(--quarters) * 25%), #0002 0);
}

.dial.mirrored::before { scale: -1 1; }

.hint { margin: 0; text-align: center; text-wrap: balance; }
.refusal { margin: 0; color: var(--alarm); font-size: 13px; font-weight: 600; text-align: center; }
.refusal:not(:empty) { margin-top: 6px; }

/* On a small screen, the tools are in two low rows. */
@media (max-width: 860px) {
  .tools { min-height: 0; padding: 4px 10px 6px; font-size: 13px; }
  .controls { display: grid; grid-template-columns: auto auto; }
  legend { margin: 0; font-size: 11px; line-height: 1.3; }
  button { flex: 0 1 auto; width: 42px; min-width: 0; height: 34px; }
}
