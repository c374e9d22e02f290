section { font-size: 13px }
section :global(table) { font-size: 13px }
.overdue { margin-inline: -5px; padding: 2px 5px; border-radius: 5px; background: color-mix(in srgb, var(--band) 20%, transparent) }
section :global(tr:has([aria-pressed="true"])) { --row-background: var(--selected) }
