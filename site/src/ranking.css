.choices { display: grid; grid-template-columns: repeat(auto-fill, minmax(min(100%, 16rem), 1fr)); gap: .5rem }

.choice {
  display: flex;
  align-items: center;
  gap: .75rem;
  padding: .5rem .75rem;
  border: 1px solid var(--border);
  border-radius: var(--radius);
}

.choice:hover { border-color: var(--primary); background: var(--tint) }
.box { flex: none; width: 1.75rem; height: 1.75rem; border: 2px dashed var(--input); border-radius: 6px }
