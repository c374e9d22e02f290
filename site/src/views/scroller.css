.scroller { flex: auto; margin: -4px -12px; padding: 4px 4px 0 }
.more { display: none }

/* The sign sticks to the bottom edge, and the end of the list brings a cover that hides it. */
@media screen and (width >= 1100px) {
  .scroller { --sign: 22px; overflow-y: auto; scroll-padding-bottom: calc(var(--sign) + 4px) }
  .more { position: sticky; bottom: 0; display: flex; align-items: center; justify-content: center; gap: 4px; height: var(--sign); margin-top: 4px; border-radius: 6px; background: color-mix(in srgb, var(--ring) 10%, var(--card)); font-size: 12px; font-weight: 600 }
  .scroller::after { content: ""; position: relative; display: block; height: var(--sign); margin-top: calc(-1 * var(--sign)); background: var(--card) }
}
