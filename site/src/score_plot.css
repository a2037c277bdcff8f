.plot, .legend { --shading: color-mix(in srgb, var(--input) 60%, var(--card)) }

/* The margins leave room for the labels at the axis's ends. */
.plot { display: block; width: calc(100% - 1.5rem); height: 82px; margin-inline: 0.75rem; overflow: visible }
.plot text { text-anchor: middle; font-size: 0.75rem }
.axis { stroke: var(--input) }
.tick { fill: var(--muted-foreground) }
.range, .range-center { fill: var(--shading) }
.median { stroke: var(--foreground); stroke-dasharray: 3 3 }
.own { stroke: var(--primary-text); stroke-width: 3; stroke-linecap: round }
.own-label { fill: var(--primary-text); font-weight: 700 }

.legend { display: flex; flex-wrap: wrap; gap: 0.25rem 1.1rem; margin: 0; padding: 0; font-size: 0.8rem }
.legend li { display: flex; align-items: center; gap: 0.4rem }
.legend li::before { content: ""; height: 0.85rem }
.own-key::before { border-inline-start: 3px solid var(--primary-text) }
.median-key::before { border-inline-start: 1px dashed var(--foreground) }
.range-key::before { width: 1rem; background: var(--shading) }
