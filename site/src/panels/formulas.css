.formula { font-family: var(--font-math); font-size: 1.1rem }
