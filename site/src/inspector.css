.inspector { outline: none }
.inspector > button { align-self: start }
.blows { display: flex; flex-wrap: wrap; gap: 0.25rem }

.blows button {
  min-width: 2.3rem;
  border: 1px solid #2f5c51;
  border-radius: 1rem;
  color: var(--verdigris);
  font: 600 0.72rem/1.4rem var(--font-sans);
  text-align: center;
}

.blows button.landed { background: var(--verdigris); color: var(--night) }
.blows button:hover { border-color: white }
