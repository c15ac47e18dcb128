.timeline { display: flex; flex: 1 1 24rem; align-items: center; gap: 10px; min-width: 0; white-space: nowrap }
strong { flex: 0 0 5.2rem; font-weight: 600 }
strong.with-year { flex-basis: 8rem }
input { flex: 1; width: 0; min-width: 0 }
button { flex: 0 0 5.8rem }

@media (max-width: 700px) {
  .timeline { flex-wrap: wrap; row-gap: 2px }
  strong { flex-grow: 1 }
  input { order: 1; flex-basis: 100% }
}
