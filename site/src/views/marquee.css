/* The shop's sign, over a scalloped awning. */
.marquee {
  display: flex;
  align-items: center;
  gap: 4px;
  padding: 6px 24px 16px;
  color: var(--cream);
  background:
    linear-gradient(var(--ink) 0 0) top / 100% calc(100% - 10px) no-repeat,
    radial-gradient(circle at 50% -4px, var(--ink) 13.5px, transparent 14.5px) bottom / 26px 10px repeat-x;
}

.marquee h1 {
  margin: 0 auto 0 0;
  color: #ffd0dc;
  font-size: 1.7rem;
  font-style: italic;
  white-space: nowrap;
  text-shadow: 0 0 14px #ff5f93;
}

.marquee button { border: 0; color: inherit; background: none; box-shadow: none; }
.marquee button:hover { background: #fff2; }

/* On a small screen, the buttons have only their icons. */
@media (max-width: 860px) {
  .marquee { gap: 0; padding-inline: 12px 4px; }
  .marquee h1 { font-size: 1.3rem; }
  .marquee button { padding-inline: 11px; }
  .marquee span { display: none; }
}
