.limit { display: flex; align-items: center; gap: 0.6rem }
.limit p { display: grid; margin-inline-end: auto }
.limit small { color: var(--muted-foreground) }
.limit strong { font: 600 1.7rem / 1.15 var(--font-heading) }
.limit button { width: 3.2rem; height: 3.2rem; padding: 0; border-radius: 50% }

.meter { display: flex; gap: min(4px, 0.4%); height: 1.3rem }
.meter:empty { display: none }
.meter i { flex: 1; border-radius: 0.3rem; background: var(--shade) }

.legend { display: flex; flex-wrap: wrap; gap: 0.3rem 1.2rem; padding: 0; list-style: none }
.legend li { display: flex; align-items: center; gap: 0.4rem }

.legend li::before {
  content: "";
  width: 0.8em;
  height: 0.8em;
  border-radius: 0.2em;
  background: var(--shade);
}

.done { --shade: var(--primary) }
.planned { --shade: var(--water) }
.spare { --shade: var(--accent) }
.over { --shade: var(--warning-mark) }

.row { --gap: 0.5rem }
.preset { flex: 1; padding-inline: 0.5rem; white-space: nowrap }

@media (max-width: 40rem) {
  .effort-panel { gap: 0.5rem; padding-block: 0.7rem }
  .limit p, .legend { margin-block: 0 }
  .meter { height: 0.9rem }
}
