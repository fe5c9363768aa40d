ul { margin: 0 -0.5rem; padding: 0; list-style: none }
li { margin: 0 }

.layer {
  display: grid;
  grid-template-columns: auto auto 1fr;
  align-items: end;
  gap: 0 0.6rem;
  width: 100%;
  padding: 0.25rem 0.5rem;
  border-radius: 0.5rem;
  font-variant-numeric: tabular-nums;
  text-align: left;
  white-space: nowrap;
}

.layer:hover { background: #1c1712 }
.layer[aria-pressed="true"] { background: #1c1712; box-shadow: inset 0 0 0 1px var(--gold) }

canvas { grid-row: span 2; width: clamp(2.25rem, 5.8vh, 4rem); border-radius: 50%; transition: opacity 0.3s }
.damped canvas { opacity: 0.25 }
b { font: 1.05rem/1.3 var(--font-heading) }
.beat { font-size: 0.75rem; line-height: 1.7; text-align: right }
small { grid-column: span 2; align-self: start; color: var(--faint); font-size: 0.72rem }
.choice { min-height: 2.3rem }
.segmented { display: flex }
.segmented button { flex: 1 }
