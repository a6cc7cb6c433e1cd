.controls { display: grid; grid-template-columns: repeat(3, auto); align-content: center; gap: 0.5rem }
.go { grid-column: 1 / -1; min-height: 3.2rem; font-size: 1.15rem; font-weight: 700 }
