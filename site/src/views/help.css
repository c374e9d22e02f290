h2 { outline: none; font-family: var(--font-heading); font-size: 21px }
dl { display: block; margin: 0 0 16px }
dt { margin-top: 12px; color: var(--foreground); font-weight: 700 }
dd { margin: 2px 0 0 }
