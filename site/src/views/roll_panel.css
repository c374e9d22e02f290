.added { --band: var(--input); opacity: 0.5 }
.cleared { --band: var(--cleared) }
.pill { padding: 0 7px; border: 1px solid var(--input); border-radius: 9px; font-size: 10px }
.empty { display: grid; place-content: center; aspect-ratio: 880 / 418; margin: 0 }
