.choices { display: grid; gap: .5rem }

.choice {
  display: flex;
  align-items: center;
  justify-content: start;
  gap: .65rem;
  padding-block: .4rem;
  padding-inline: 2.875rem .75rem; /* This lines the box up with a ranked row's number. */
  text-align: start;
  border: 1px solid var(--border);
  border-radius: var(--radius);
}

.choice:hover { border-color: var(--primary); background: var(--tint) }
.box { flex: none; width: 1.75rem; height: 1.75rem; border: 2px dashed var(--input); border-radius: 6px }
