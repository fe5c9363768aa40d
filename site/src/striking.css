.striking { display: flex; align-items: center; justify-content: space-between; gap: 0.25rem 1rem }
.outcome { min-height: 1lh; font-size: 0.8rem; line-height: 1.4; font-variant-numeric: tabular-nums }
.arm { display: flex; flex-wrap: wrap; gap: 0.15rem }
.arm [aria-pressed="true"] { background: var(--visitor); color: var(--night) }

@media (max-width: 60rem) {
  .striking { flex-direction: column; align-items: stretch }
}
