.figures { display: flex; flex-wrap: wrap; align-items: end; gap: 1.25rem 2.25rem }
.among { flex: 5 1 20rem; min-width: 0; display: grid; gap: 0.5rem }
.answers { flex: 1 1 10rem; display: grid; gap: 0.15rem; margin: 0; font-size: 0.8rem }
.answers > div { display: grid; grid-template-columns: 0.6rem 1fr 2rem; align-items: center; gap: 0.5rem }
.answers figcaption { margin-block-start: 0.35rem; font-size: inherit }
.track { height: 0.5rem; border-radius: 2px; background: var(--secondary); overflow: hidden }
.bar { display: block; height: 100%; background: var(--chart-1) }
.count { text-align: end; font-variant-numeric: tabular-nums }
