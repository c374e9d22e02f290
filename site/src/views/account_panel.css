.panel .verdict { color: var(--foreground); font-size: 15px }
hgroup { flex: 1 1 280px }
.halves { display: grid; grid-template-columns: minmax(0, 1fr); gap: 16px 36px }
h3 { margin: 8px 0 20px; font-size: 14px }

@media (width >= 1100px) {
  .halves { grid-template-columns: minmax(0, 2fr) minmax(680px, 3fr) }
}
