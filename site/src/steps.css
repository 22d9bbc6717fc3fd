nav { display: flex; gap: 0.25rem }

nav a {
  display: flex;
  align-items: center;
  gap: 0.45rem;
  padding: 0.4rem 0.8rem 0.4rem 0.45rem;
  border-radius: 2rem;
  color: var(--muted-foreground);
  text-decoration: none;
  white-space: nowrap;
}

nav a:hover, nav a[aria-current] { background: var(--sheet); color: var(--foreground) }

.count {
  display: grid;
  place-items: center;
  width: 1.5rem;
  height: 1.5rem;
  border: 1px solid var(--input);
  border-radius: 50%;
  font-size: 0.8rem;
}

[aria-current] .count { border-color: var(--primary); background: var(--primary); color: var(--primary-foreground) }

@media (max-width: 56rem) {
  nav { order: 1; width: 100% }
  nav a { flex: 1; flex-direction: column; gap: 0.1rem; padding: 0.35rem 0; border-radius: 10px; font-size: 0.85rem }
}
