.heading { display: flex; align-items: start; gap: 1.1rem }
.heading > .stack { min-width: 0 }
.note { max-width: 46rem; white-space: pre-line }
