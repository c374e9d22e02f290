h2 { overflow-wrap: anywhere }
p { margin: 0 }
textarea { max-height: 10em }
fieldset { display: grid; grid-template-columns: repeat(auto-fit, minmax(140px, 1fr)); gap: 12px }
fieldset label { margin: 0 }
