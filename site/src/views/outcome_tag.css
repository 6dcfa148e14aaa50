.outcome { display: inline-flex; flex-wrap: wrap; align-items: center; gap: 0 0.3rem }
