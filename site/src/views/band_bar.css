.band-bar { display: flex; overflow: hidden; width: 100%; min-width: 70px; height: 6px; border-radius: 3px; background: var(--secondary) }
.band-bar span { background: var(--band) }
