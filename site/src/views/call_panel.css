ol { display: grid; gap: 2px; margin: 0; padding: 0; list-style: none }
li { margin: 0 }
.empty { display: grid; flex: auto; place-content: center }

.call { display: grid; grid-template-columns: 22px minmax(0, 1fr) auto; align-items: baseline; gap: 1px 8px; width: 100%; padding: 7px 10px 9px 8px; border-radius: 8px; text-align: start }
.call[aria-pressed="false"]:not(:hover) { border-color: transparent }
.call small { color: var(--muted-foreground); font-size: 12px }

.rank { grid-row: span 3; color: var(--muted-foreground); font: 18px var(--font-heading) }
.who { display: flex; flex-wrap: wrap; align-items: center; gap: 0 8px; overflow-wrap: anywhere }
.slip { color: var(--slip); font-weight: 700 }
.slip, .chase { text-align: end }

.delay { display: flex; grid-column: span 2; height: 5px; margin-top: 4px }
.delay :first-child { background: var(--input); opacity: 0.4 }
.delay :last-child { border-radius: 0 3px 3px 0; background: var(--slip) }

.evidence { display: grid; gap: 6px; padding: 8px 10px 12px }

footer { display: grid; justify-content: stretch; gap: 4px; margin: 0; padding-top: 10px; border-top: 1px solid var(--border); color: var(--muted-foreground); font-size: 12px }
footer p { margin: 0 }
footer strong { color: var(--foreground) }
.unranked { display: flex; flex-wrap: wrap; gap: 0 10px; overflow-y: auto; max-height: 7.5em }

.holds { margin: 10px 8px 0; padding-top: 10px; border-top: 1px solid var(--border); outline: none; color: var(--muted-foreground); font-size: 13px }
.holds h3 { margin: 0 0 6px; color: var(--foreground); font: inherit; font-weight: 700 }
.holds ul { display: grid; gap: 6px; margin: 0; padding: 0; list-style: none; overflow-wrap: anywhere }
.holds button { margin-inline-end: 4px }
