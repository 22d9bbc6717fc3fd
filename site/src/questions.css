.questions { display: grid; gap: 0.75rem }
fieldset { display: block; margin: 0; padding: 0; border: 0 }
legend { margin: 0 0 0.3rem; padding: 0; font-weight: 600 }
.choices { display: flex; flex-wrap: wrap; gap: 0.4rem }

.choices label {
  display: flex;
  flex: 1;
  min-width: max-content;
  align-items: center;
  gap: 0.45rem;
  padding: 0.5rem 0.65rem;
  border: 1px solid var(--border);
  border-radius: var(--radius);
  background: var(--sheet);
  font-weight: 400;
  white-space: nowrap;
  cursor: pointer;
}

.choices label:hover { border-color: var(--input) }
.choices label:has(:checked) { border-color: var(--success); background: var(--success-soft) }
.choices .troubled:has(:checked) { border-color: var(--warning); background: var(--warning-soft) }
.choices input { margin: 0 }
.places label { padding-inline: 0.45rem; gap: 0.3rem; font-size: 0.9rem }
.consequence { margin: 0; padding: 0.6rem 0.8rem; border-radius: var(--radius); background: var(--warning-soft); font-size: 0.92rem }
.sharp { background: var(--destructive-soft); color: var(--destructive) }
