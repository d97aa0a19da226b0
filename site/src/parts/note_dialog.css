.weekdays { display: grid; grid-template-columns: repeat(7, minmax(0, 1fr)) }
.weekdays label { display: grid; grid-template-columns: 1fr; justify-items: center; gap: 0.25rem; margin: 0 }
