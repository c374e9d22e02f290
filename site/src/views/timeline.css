.timeline { flex-direction: row; gap: 12px 28px; padding: 12px 30px 10px 18px }

.controls { display: grid; flex: none; align-content: center; gap: 10px }
.controls hgroup { gap: 0 }
.controls h2 { font-size: 26px }
.controls .row { --gap: 6px; flex-wrap: nowrap }

.track { position: relative; flex: auto; height: 92px; margin: 10px 0 18px; border-top: 1px dashed var(--border) }
.track > svg { display: block; width: 100%; height: 100% }
polygon { fill: var(--band) }
polygon.band-current { fill-opacity: 0.55 }

.peak, .hint, .month { position: absolute; color: var(--muted-foreground); font-size: 11px }
.peak { top: -17px; left: 0 }
.hint { top: -17px; right: 8px }
.month { top: 100%; padding-top: 3px; translate: -50% }

.future {
  position: absolute;
  inset: 0;
  display: grid;
  place-items: center;
  background: repeating-linear-gradient(135deg, var(--border) 0 1px, transparent 1px 8px);
  color: var(--muted-foreground);
  font-size: 12px;
}

.future span { padding: 2px 8px; border-radius: 6px; background: var(--card); white-space: nowrap }

/* The slider overhangs by half a thumb, so that the thumb's center reaches both ends. */
.track input { position: absolute; inset: 0 -16px; width: calc(100% + 32px); max-width: none; height: 100%; margin: 0; appearance: none; opacity: 0; cursor: ew-resize }
.track input::-webkit-slider-thumb { width: 32px; height: 92px; appearance: none }
.track input::-moz-range-thumb { width: 32px; height: 92px; border: 0 }

.handle { position: absolute; top: 0; bottom: 0; width: 2px; margin-left: -1px; background: var(--foreground); pointer-events: none }

.handle span {
  position: absolute;
  top: 50%;
  left: 50%;
  display: grid;
  place-items: center;
  width: 30px;
  height: 30px;
  border: 2px solid var(--card);
  border-radius: 50%;
  translate: -50% -50%;
  background: var(--foreground);
  color: var(--card);
}

input:focus-visible + .handle span { outline: 2px solid var(--ring) }

@media (width < 900px) {
  .timeline { flex-direction: column; padding-inline: 18px 22px }
  .month.minor { display: none }
}
