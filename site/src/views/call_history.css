#call-history { display: grid; grid-template-columns: minmax(0, 1fr); gap: 6px; outline: none }
h3 { margin: 8px 0 0; font-size: 14px }
p { margin: 0 }
.note { white-space: pre-line; overflow-wrap: anywhere }
.promise small { display: block }

/* On a phone, each row is a card, and these two get its whole width. */
#call-history :global(td:has(.note, .promise)) { flex-basis: 100% }
