/* With no gap between columns, the boards under each row join into one plank. */
.shelf {
  display: grid;
  grid-template-columns: repeat(auto-fill, minmax(16rem, 1fr));
  gap: 0.6rem 0;
  margin: 0;
  padding: 0.6rem 1.2rem 1.2rem;
  border: 1px solid var(--border);
  border-radius: 18px;
  background: var(--sheet);
  list-style: none;
}

.shelved { margin: 0 }
.shelved > svg { display: block; box-sizing: content-box; width: 100%; height: 5.8rem; border-bottom: 9px solid var(--wood-shade) }
.is-gone > svg :global(.prop) { opacity: 0.14 }
.is-gone h2 { color: var(--muted-foreground) }
.shelved > .line { display: flex; align-items: center; justify-content: space-between; padding: 0.4rem 0.9rem 0 }
h2 { margin: 0; font-size: 1.1rem; letter-spacing: 0 }
.counter { display: flex; align-items: center; border: 1px solid var(--border); border-radius: var(--radius) }
.counter input { width: 2rem; height: auto; min-height: 0; padding: 0.2rem 0; border: 0; box-shadow: none; background: none; font-weight: 600; text-align: center }
.tally { margin: 0; padding: 0.1rem 0.9rem 0; color: var(--muted-foreground); font-size: 0.9rem; font-variant-numeric: tabular-nums }
.tally.is-taken { color: var(--primary-text); font-weight: 600 }
details { margin: 0; padding: 0 0.9rem; border: 0; font-size: 0.9rem }
summary { padding: 0.2rem 0; color: var(--muted-foreground); font-weight: 400 }

@media (max-width: 40rem) { .shelved > svg { height: 4.2rem } }
