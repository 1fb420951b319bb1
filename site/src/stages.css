.steps { display: flex; gap: .4rem; padding: 0 0 .75rem; list-style: none }

.steps li {
  display: flex;
  flex: 1;
  align-items: center;
  gap: .3rem;
  margin: 0;
  padding-top: .45rem;
  border-top: 4px solid var(--border);
  color: var(--muted-foreground);
  font-size: .85rem;
  white-space: nowrap;
}

.steps .done { border-color: color-mix(in srgb, var(--primary) 40%, var(--background)) }
.steps [aria-current] { border-color: var(--primary); color: var(--primary-text); font-weight: 700 }
