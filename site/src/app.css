main { display: grid; grid-template-columns: minmax(0, 1fr); gap: 12px; max-width: 1480px; margin: auto; padding: 14px 20px 32px }

.masthead, .settings { display: flex; flex-wrap: wrap; align-items: center; gap: 10px 12px }
.settings { column-gap: 32px }
hgroup { flex: 1 1 16rem; gap: 0 }
h1 { margin: 0; font-size: 1.45rem; line-height: 1.15 }
hgroup p { margin: 0 }

.workbench { display: grid; grid-template-columns: minmax(0, 1fr) clamp(22rem, 29%, 26rem); gap: 12px }
.beside { display: grid; gap: 12px }
.beneath { display: grid; grid-template-columns: repeat(auto-fit, minmax(min(26rem, 100%), 1fr)); gap: 12px }

@media (max-width: 1100px) {
  .workbench { grid-template-columns: minmax(0, 1fr) }
  .beside { grid-template-columns: repeat(auto-fit, minmax(min(21rem, 100%), 1fr)) }
  .beside > :global(:first-child) { grid-column: 1 / -1 }
}

@media (max-width: 700px) {
  main { padding-inline: 10px }
}
