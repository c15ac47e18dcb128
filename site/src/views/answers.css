.answers { position: relative; display: grid; grid-template-columns: minmax(19rem, 1fr) minmax(0, 3fr); gap: 12px; margin-bottom: 26px }

/* This sits in the gap beneath the cards, so that it doesn't move the triangle either. */
#too-small { position: absolute; top: calc(100% + 10px); padding-inline: 14px; color: var(--foreground); white-space: nowrap }

/* The cards keep to one row of one height, so the triangle stays put as they come and go. */
.findings { display: grid; grid-auto-flow: column; grid-auto-columns: minmax(13.5rem, 1fr); gap: 12px; overflow-x: auto }

.finding {
  position: relative;
  container-type: inline-size;
  display: grid;
  grid-template-columns: minmax(0, 1fr);
  align-content: start;
  gap: 2px;
  min-height: 9.7rem;
  padding: 11px 14px 6px;
  text-align: start;
  white-space: normal;
  outline-offset: -2px;
}

.stray { --axis: var(--muted-foreground); border-style: dashed; border-color: var(--input) }
button.finding:hover { border-color: var(--axis) }
.finding[aria-pressed="true"] { border-color: var(--axis); background: color-mix(in oklab, var(--axis) 7%, var(--card)) }

.verdict { color: var(--axis, var(--muted-foreground)); font-size: 0.78rem; font-weight: 650 }
strong { font: 700 1.2rem/1.25 var(--font-heading) }

#answer { --muted-foreground: #d3f0ea; border-color: transparent; background: #0c4f4a; color: white }
#answer strong { font-size: 1.5rem; line-height: 1.1 }
#answer strong.perhaps { font-size: 1.25rem }

.shortfalls { position: absolute; inset: 14px 14px auto auto; display: flex; justify-content: end; gap: 1px; width: 68px; height: 34px }
.shortfalls > span { flex: 0 1 8px; background: linear-gradient(to top, var(--axis) var(--filled), color-mix(in oklab, var(--axis) 18%, transparent) 0) }
.shortfalls:has(> :nth-child(20)) { gap: 0 }

@container (max-width: 15.5rem) {
  .shortfalls { display: none }
}

@media (max-width: 700px) {
  .answers { grid-template-columns: minmax(0, 1fr) }
  #too-small { padding-inline: 0 }
  #answer { min-height: 8.7rem; padding-bottom: 11px }
}
