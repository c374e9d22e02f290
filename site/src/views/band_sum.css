/* A tile is never narrower than its amount, so long amounts send the last tiles to another row. */
.sum { display: flex; flex-wrap: wrap; gap: 10px 22px }

.tile {
  position: relative;
  display: grid;
  flex: 1 1 0;
  justify-content: stretch;
  gap: 1px;
  min-width: min-content;
  padding: 10px 14px;
  border-radius: 12px;
  text-align: start;
}

.tile + .tile::before {
  content: "+";
  position: absolute;
  top: 50%;
  right: 100%;
  width: 24px;
  translate: 0 -50%;
  color: var(--muted-foreground);
  font-size: 17px;
  text-align: center;
}

.tile.minus::before { content: "−" }
.tile.total::before { content: "=" }
.minus { border: 1px dashed var(--input) }
.tile.total { flex-grow: 1.4; border: 1px solid transparent; background: #1c4756; color: white }

.name { display: flex; align-items: center; gap: 6px; font-size: 13px }
strong { font-size: 19px; letter-spacing: -0.02em }
small { color: var(--muted-foreground); font-size: 12px }
.total .name { display: block; contain: inline-size; overflow: hidden; text-overflow: ellipsis; white-space: nowrap }
.total small { color: #cfe3ea }

@media (width < 1240px) {
  .sum { padding-left: 18px }
  .tile { flex: 0 1 calc(25% - 17px) }
}

@media (width < 760px) {
  .tile { flex-basis: calc(50% - 11.5px) }
  strong { font-size: 17px }
}
