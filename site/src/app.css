main { display: grid; grid-template-columns: minmax(0, 1fr); gap: 12px; max-width: 1480px; margin: auto; padding: 14px 20px 32px }

.masthead, .settings { display: flex; flex-wrap: wrap; align-items: center; gap: 10px 12px }
.settings { column-gap: 32px }
hgroup { flex: 1 1 16rem; gap: 0 }
h1 { margin: 0; font-size: 1.45rem; line-height: 1.15 }
hgroup p { margin: 0 }

@media (max-width: 700px) {
  main { padding-inline: 10px }
}
