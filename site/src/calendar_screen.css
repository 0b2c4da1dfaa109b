.calendars { --column-width: 24rem; align-items: start }
.rain { --mark: var(--water-deep); --on-mark: white }
.visits, .limits { --mark: var(--primary); --on-mark: var(--primary-foreground) }

.day-grid { display: grid; grid-template-columns: repeat(7, 1fr); gap: 0.3rem; text-align: center }
.weekday { font-size: 0.8rem; color: var(--muted-foreground) }

.day {
  display: flex;
  flex-direction: column;
  align-items: center;
  justify-content: center;
  gap: 0;
  min-width: 0;
  height: 3.5rem;
  border-radius: 0.6rem;
  background: var(--secondary);
  line-height: 1.2;
}

.day small { font-size: 0.7rem }
.day:enabled:hover { box-shadow: inset 0 0 0 2px var(--mark) }
.day:disabled { opacity: 1; cursor: default }
.day[aria-current] { box-shadow: inset 0 0 0 2px var(--foreground); font-weight: 700 }
.day.chosen { background: color-mix(in srgb, var(--warning-mark) 35%, var(--card)) }
.day[aria-pressed=true] { background: var(--mark); color: var(--on-mark) }

.run-fields { --column-width: 9rem }
