.settings { display: grid; grid-template-columns: repeat(3, minmax(0, 10.5rem)); gap: 0.25rem 0.5rem }
.setting { display: grid; grid-row: span 3; grid-template-rows: subgrid }
label { display: block; align-self: end; font-size: 0.8125rem }

.entry { display: flex; gap: 0.25rem }
.entry input { flex: 1; width: 0; min-width: 0; text-align: center; font-weight: 600 }
.entry input::placeholder { font-size: 0.8125rem; font-weight: 400 }
.entry button { flex: none }

@media (max-width: 40rem) {
  .settings { grid-template-columns: repeat(2, minmax(0, 10.5rem)) }
  .stock { grid-column: span 2 }
}
