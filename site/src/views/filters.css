.regions { display: grid; grid-template-columns: repeat(auto-fit, minmax(104px, 1fr)); gap: 8px }
.regions button { display: flex; flex-wrap: wrap; justify-content: space-between; gap: 4px; padding: 6px 9px 9px; border-radius: 8px; font-size: 13px }

.chips { display: flex; flex-wrap: wrap; align-items: center; gap: 6px; min-height: 30px; outline: none; font-size: 13px }
.chips button { border-radius: 99px }
