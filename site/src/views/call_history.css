#call-history { outline: none }
h3 { margin: 8px 0 4px; font-size: 14px }
p { margin: 0 }
.note { white-space: pre-line; overflow-wrap: anywhere }
.promise small { display: block }
