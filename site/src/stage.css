canvas { position: absolute; inset: 0; width: 100%; height: 100% }

/* A finger can scroll the page past the gong, until there's somewhere to drag the gong to. */
canvas { cursor: zoom-in; outline-offset: -2px; touch-action: pan-y }
canvas.zoomed { cursor: crosshair; touch-action: none }
canvas.armed { cursor: pointer }
