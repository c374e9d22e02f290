.row { --gap: 0px; margin: 0 -8px -6px }
