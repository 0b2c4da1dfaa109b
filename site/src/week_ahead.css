.week {
  display: grid;
  grid-template-columns: repeat(7, 1fr);
  gap: 0.3rem;
  padding: 0;
  list-style: none;
}

li {
  display: grid;
  grid-template-rows: auto 5.5rem auto 1fr;
  justify-items: center;
  gap: 0.3rem;
  text-align: center;
}

li:first-child .day-name { font-weight: 700 }

.plot { position: relative; width: min(2.6rem, 80%) }
.plot span { position: absolute; inset: auto 0 0; border-radius: 0.4rem }
.track { background: var(--accent) }
.bar { background: var(--water) }

.figure { font-size: 0.9rem; white-space: nowrap }

.remark {
  display: flex;
  flex-wrap: wrap;
  justify-content: center;
  align-items: center;
  align-self: start;
  gap: 0 0.25rem;
  font-size: 0.85rem;
  line-height: 1.2;
}

@media (max-width: 40rem) {
  .week { gap: 0; grid-template-columns: repeat(7, minmax(0, 1fr)) }
  .remark { padding-inline: 0.3rem }
  .day-name, .figure, .remark { font-size: 0.75rem }
}
