.bench {
  display: grid;
  align-content: space-evenly;
  gap: 2px;
  padding: 8px 10px 8px 12px;
  border: 2px solid var(--ink);
  border-radius: 16px;
  background: var(--cream);
}

.lock {
  display: grid;
  grid-template-columns: auto minmax(0, 1fr) auto;
  align-items: start;
  column-gap: 6px;
}

/* The two buttons share a column, so that the second takes nothing from the ruler. */
.beside { display: grid; justify-items: end; margin-top: 8px; }

/* It's a little narrower than the column, to clear the number at the ruler's tip. */
.copy { width: 24px; min-width: 0; height: 24px; min-height: 0; padding: 0; }

.letter {
  display: grid;
  place-items: center;
  width: 26px;
  height: 26px;
  margin-top: 9px;
  border: 2px solid var(--ink);
  border-radius: 50%;
  font-weight: 700;
}

button.letter {
  position: relative;
  min-width: 0;
  min-height: 0;
  padding: 0;
  color: var(--ink);
  background: white;
  line-height: 1;
  box-shadow: 0 2px 0 var(--ink);
  cursor: pointer;
}

/* A finger gets more to press than it sees, but none of the hair. */
button.letter::before { content: ""; position: absolute; inset: -11px -6px -11px -14px; }
button.letter[aria-pressed="true"] { box-shadow: 0 0 0 3px #ffd95a, 0 0 0 5px var(--ink); }

.hair {
  --cm: calc(100% / var(--length));
  position: relative;
  height: 58px;
  cursor: copy;
  touch-action: pan-y;
  user-select: none;
}

.hair::before {
  content: "";
  position: absolute;
  inset: 11px 0 25px;
  border: 1.5px solid color-mix(in srgb, var(--hair), black 45%);
  border-radius: 4px 30% 30% 4px / 4px 50% 50% 4px;
  background:
    linear-gradient(transparent 18%, #fff7 18% 28%, transparent 28% 45%, #0002 45% 51%, transparent 51% 72%, #0002 72%),
    var(--hair);
}

.ruler {
  position: absolute;
  inset: 36px 0 auto;
  height: 9px;
  border-right: 1px solid #3a1f4788;
  background: linear-gradient(90deg, #3a1f4788 1px, transparent 1px) 0 0 / var(--cm) 100%;
}

.ruler span {
  position: absolute;
  top: 10px;
  left: calc(var(--at) * var(--cm));
  translate: -50%;
  font-size: 11px;
  line-height: 1;
}

/* A roller is as long as the hair that it takes, with a seam at each quarter turn. */
.roller {
  position: absolute;
  top: 22px;
  left: calc(var(--at) * var(--cm));
  display: grid;
  place-items: center;
  width: calc(var(--span) * var(--cm));
  min-width: 0;
  height: calc(22px + var(--girth) * 5px);
  min-height: 0;
  padding: 0;
  border: 2px solid var(--ink);
  border-radius: 7px;
  color: var(--ink);
  background-image:
    linear-gradient(#fff8, transparent 40% 65%, #3a1f4730),
    linear-gradient(90deg, #3a1f4799 1.5px, transparent 1.5px),
    radial-gradient(circle, #3a1f4738 1.5px, transparent 2px);
  background-size: 100% 100%, calc(100% / var(--quarters)) 100%, 8px 8px;
  background-position: 0 0, 0 0, center;
  opacity: 1;
  background-origin: border-box;
  translate: 0 -50%;
  cursor: grab;
  transition: left 90ms, width 120ms, height 120ms;
}

.roller :global(svg) {
  width: min(22px, 100%);
  height: auto;
  padding: min(3px, 8%);
  border-radius: 50%;
  background: white;
  stroke-width: 2.6;
}

.roller[aria-pressed="true"] {
  z-index: 1;
  box-shadow: 0 0 0 2px white, 0 0 0 4px var(--ink);
}

.note {
  grid-column: 2 / -1;
  display: flex;
  align-items: center;
  justify-content: space-between;
  gap: 8px;
  min-height: 22px;
  font-size: 13px;
  line-height: 1.25;
}

.note p { margin: 0; }
.note b { color: var(--alarm); }
.note .praise { color: var(--leaf); }

.note button {
  flex: none;
  min-height: 22px;
  height: auto;
  padding-block: 0;
  color: var(--alarm);
  background: white;
  box-shadow: inset 0 0 0 1px;
}

.right .letter { color: white; background: var(--leaf); }
.strays .letter { color: white; background: var(--alarm); }

.pin {
  position: absolute;
  top: 0;
  left: calc(var(--at) * var(--cm) - 7px);
  z-index: 2;
  width: 14px;
  height: 46px;
  background: var(--alarm);
  clip-path: polygon(0 0, 100% 0, 60% 9px, 60% 100%, 40% 100%, 40% 9px);
  pointer-events: none;
}

/* On a small screen, a note with several steps takes the bench's width, with its button below. */
@media (max-width: 860px) {
  .note.long { grid-column: 1 / -1; flex-direction: column; align-items: stretch; gap: 4px; }
  .note.long button { align-self: end; }
}

@media (pointer: coarse) {
  .note button { min-height: 34px; }
  .beside { margin-top: 0; }
  .copy { width: 34px; height: 28px; }
}
