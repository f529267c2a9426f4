.book { width: min(62rem, 100vw - 20px); max-width: none; }

ul {
  display: grid;
  grid-template-columns: repeat(auto-fill, minmax(min(10rem, 45%), 1fr));
  gap: 14px;
  margin: 0;
  padding: 0;
  list-style: none;
}

li { margin: 0; }

/* Each is a snapshot, pinned up a little askew. */
.appointment {
  display: grid;
  grid-template-columns: minmax(0, 1fr);
  align-content: start;
  justify-items: center;
  gap: 1px;
  width: 100%;
  height: 100%;
  padding: 8px;
  border: 2px solid var(--ink);
  border-radius: 6px;
  color: var(--ink);
  background: white;
  font-size: 13px;
  text-align: center;
  rotate: -1deg;
  transition: scale 120ms;
}

li:nth-child(even) .appointment { rotate: 1deg; }
.appointment:hover { scale: 1.03; }
.appointment[aria-current="true"] { box-shadow: 0 0 0 4px var(--rose); }

canvas { width: 100%; height: 140px; margin-bottom: 6px; background: #cdeee7; }
li:nth-child(3n + 2) canvas { background: #fcd9de; }
li:nth-child(3n) canvas { background: #ffeeb8; }
