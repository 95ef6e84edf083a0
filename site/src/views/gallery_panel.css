.examples { display: grid; grid-template-columns: repeat(auto-fill, minmax(6.4rem, 1fr)); gap: 0.5rem }

button {
  display: grid;
  gap: 0;
  justify-items: center;
  padding: 0.2rem 0.2rem 0.45rem;
  border: 1px solid var(--border);
  border-radius: var(--radius);
  background: var(--card);
  line-height: 1.25;
}
button:hover { border-color: var(--thread) }
button[aria-pressed=true] { border-color: var(--primary); box-shadow: 0 0 0 1px var(--primary) }
