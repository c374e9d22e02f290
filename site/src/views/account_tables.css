/* There's room for seven rows and the sign. */
.sheet { max-height: 350px }

/* A cell that wraps may break a word that's too long for it, since nothing else shows the rest. */
.sheet :global(td) { overflow-wrap: anywhere }

/* This is Scroller's sign, for a box that data_table draws. It sticks to the bottom edge, and the
   end of the table brings a cover that hides it. */
@media screen {
  .sheet { --sign: 22px; scroll-padding-bottom: var(--sign) }
  .sheet::after { content: "Scroll for more ↓" / ""; position: sticky; bottom: 0; left: 0; z-index: 1; display: block; background: color-mix(in srgb, var(--ring) 10%, var(--card)); font-size: 12px; font-weight: 600; line-height: var(--sign); text-align: center }
  .sheet > :global(table) { position: relative }
  .sheet > :global(table)::after { content: ""; position: absolute; inset: 100% 0 auto; z-index: 2; height: var(--sign); background: var(--card) }
}
