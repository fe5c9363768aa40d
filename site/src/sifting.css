input { width: 100%; margin: 0 }

/* The look draws the track by clipping the slider, so this makes room for the ring at each end. */
input:focus-visible { box-sizing: content-box; max-width: none; margin: 0 -4px; padding: 0 4px }

.tally { display: grid; grid-template-columns: repeat(3, 1fr); margin: 0; text-align: center }
.tally div { position: relative; display: flex; flex-direction: column-reverse }
.tally div + div::before { content: "+"; position: absolute; top: 0; left: -0.3em; color: var(--faint) }
.tally div:last-child::before { content: "=" }
dd { margin: 0; font-variant-numeric: tabular-nums }
dt { color: var(--faint); font-size: 0.75rem; font-weight: normal }
