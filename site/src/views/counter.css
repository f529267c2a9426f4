.counter {
  display: flex;
  flex-wrap: wrap;
  align-items: center;
  gap: 8px;
  outline: none;
}

.big {
  flex: 1;
  min-height: 48px;
  border: 2px solid var(--ink);
  border-radius: 24px;
  font-size: 1.1rem;
  font-weight: 700;
  box-shadow: 0 3px 0 var(--ink);
}

.big:active { translate: 0 2px; box-shadow: 0 1px 0 var(--ink); }

.quiet {
  min-height: 48px;
  border: 2px solid var(--ink);
  border-radius: 24px;
  color: var(--ink);
  background: white;
  box-shadow: 0 3px 0 var(--ink);
}

.round { flex: none; width: 48px; padding: 0; }
.round :global(svg) { width: 20px; height: 20px; }

.peek { line-height: 1.1; text-align: left; }
.peek small { display: block; min-width: 5.4em; color: inherit; font-size: 11px; font-weight: 400; }
.peek[aria-pressed="true"] { background: #ffd95a; }

/* Smaller buttons still fit in one row under the mirror. */
@media (max-width: 1000px) {
  .counter { gap: 5px; }
  .big, .quiet { min-height: 40px; font-size: 1rem; }
  .round { width: 38px; }
  .big, .peek { padding-inline: 10px; }
  .peek :global(svg) { display: none; }
}
