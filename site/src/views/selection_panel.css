section { display: grid; align-content: start; gap: 3px; min-height: 11.6rem }
p { margin: 0 }
.total { font: 700 2rem/1.2 var(--font-heading) }

.filters { display: flex; flex-wrap: wrap; align-items: center; gap: 4px 6px; min-height: 26px; outline: none }

.filter {
  display: flex;
  align-items: center;
  gap: 4px;
  width: auto;
  max-width: 100%;
  padding: 3px 6px 3px 10px;
  border-radius: 99px;
  background: color-mix(in oklab, currentColor 12%, transparent);
  color: var(--axis, var(--primary-text));
  font-size: 0.8rem;
  font-weight: 600;
  white-space: normal;
  overflow-wrap: anywhere;
}

/* This doubles as the key to the ticks in the charts below. */
.benchmark::before { content: ""; display: inline-block; width: 2px; height: 11px; margin-inline-end: 6px; background: var(--foreground); vertical-align: -1px }
