dl { display: grid; grid-template-columns: auto minmax(0, 1fr); gap: .15rem 1rem; align-items: baseline; margin: 0 }
dt, dd { margin: 0 }
