.heading { display: flex; flex-wrap: wrap; align-items: center; gap: 0.25rem 1rem }
.buttons { display: flex; gap: 0.15rem }
.play { min-width: 6rem }
.count { color: var(--faint); font: 1rem var(--font-heading) }
.count b { color: var(--gold); font-size: 1.35rem; font-variant-numeric: lining-nums tabular-nums }
.verdict { margin-left: auto }

/* The bars are inset by half of the thumb's width, so that it stands right over its own blow. */
.strip { position: relative; height: 2.75rem; padding: 0.25rem 6px }
.strip svg { display: block; width: 100%; height: 100%; overflow: visible }
.landed { stroke: var(--gold) }
.to-come { stroke: #6b4c2a }
.lit { stroke: var(--verdigris); stroke-width: 2px; vector-effect: non-scaling-stroke }

/* A visitor's bar has a dot at its foot, so that even a short one stands out. */
.visitors { stroke: var(--visitor) }
.visitors.later { stroke: #b8568c }
.visitors path { stroke-width: max(2px, 0.3vw); vector-effect: non-scaling-stroke }
.visitors line { stroke-width: 8px; stroke-linecap: round; vector-effect: non-scaling-stroke }

input { position: absolute; inset: 0; width: 100%; height: 100%; margin: 0; padding: 0 }
input { appearance: none; background: none; cursor: ew-resize; touch-action: pan-y }
input { overflow: visible }  /* The look would clip the thumb's focus ring. */
input { scroll-margin: 0.5rem }  /* So would the window's edge, when the focus scrolls to it. */
input::-webkit-slider-runnable-track { height: 100%; background: none; border: 0 }
input::-moz-range-track { background: none; border: 0 }
input::-moz-range-progress { background: none }

input::-webkit-slider-thumb {
  appearance: none;
  width: 12px;
  height: 2.75rem;
  margin: 0;
  border: 3px solid var(--night);
  border-radius: 6px;
  background: #fff3cf;
}

input::-moz-range-thumb {
  box-sizing: border-box;
  width: 12px;
  height: 2.75rem;
  border: 3px solid var(--night);
  border-radius: 6px;
  background: #fff3cf;
}

@media (max-width: 40rem) {
  .heading { justify-content: space-between; column-gap: 0 }
  .verdict { width: 100% }
}

/* Only a short count would fit beside the buttons here, and the strip would jump as it grew. */
@media (max-width: 28rem) {
  .count { width: 100% }
}
