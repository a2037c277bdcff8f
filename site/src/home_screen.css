.tiles { display: grid; grid-template-columns: repeat(auto-fill, minmax(min(24rem, 100%), 1fr)); gap: 1rem }
.tile { position: relative; display: flex; flex-direction: column }
.tile:hover { border-color: var(--ring) }
.tile h3 { font-size: 1.15rem }
.tile a { color: inherit; text-decoration: none }
.tile > * { margin-block: 0 }
.tile > .badges { margin-block-start: auto }

/* The title's link covers its whole tile. */
.tile a::after { content: ""; position: absolute; inset: 0 }
