.tables { --background: var(--card); padding-top: 0.5rem; font-size: 0.8125rem }
.finding { display: inline-flex; align-items: center; gap: 0.5rem; font-weight: 600 }
.filters { margin: 0.625rem 0 0.25rem }
