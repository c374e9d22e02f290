.sum { display: grid; grid-template-columns: repeat(6, 1fr) minmax(0, 1.3fr); gap: 10px 22px }

.tile {
  position: relative;
  display: grid;
  justify-content: stretch;
  gap: 1px;
  padding: 10px 14px;
  border-radius: 12px;
  text-align: start;
}

.tile + .tile::before {
  content: "+";
  position: absolute;
  top: 50%;
  right: 100%;
  width: 24px;
  translate: 0 -50%;
  color: var(--muted-foreground);
  font-size: 17px;
  text-align: center;
}

.tile.minus::before { content: "−" }
.tile.total::before { content: "=" }
.minus { border: 1px dashed var(--input) }
.total { border: 1px solid transparent; background: #1c4756; color: white }

.name { display: flex; align-items: center; gap: 6px; font-size: 13px }
strong { font-size: 19px; letter-spacing: -0.02em }
small { color: var(--muted-foreground); font-size: 12px }
.total .name { display: block; overflow: hidden; text-overflow: ellipsis; white-space: nowrap }
.total small { color: #cfe3ea }

@media (width < 1240px) {
  .sum { grid-template-columns: repeat(4, 1fr); padding-left: 18px }
  .total { border: 1px solid transparent; grid-column: span 2 }
}

@media (width < 760px) {
  .sum { grid-template-columns: 1fr 1fr }
  strong { font-size: 17px }
}
