header { display: flex; flex-wrap: wrap; align-items: center; justify-content: space-between; gap: 4px 16px }
hgroup { display: flex; flex-flow: row wrap; align-items: baseline; gap: 0 14px }
h1 { margin: 0; font-size: 28px; letter-spacing: -0.01em }
.source { margin: 0; overflow-wrap: anywhere }
.row { --gap: 0px }
