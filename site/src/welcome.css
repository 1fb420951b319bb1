.welcome {
  display: grid;
  grid-template-columns: repeat(auto-fit, minmax(min(100%, 21rem), 1fr));
  align-items: center;
  align-content: center;
  gap: 2rem 4rem;
  max-width: 64rem;
  min-height: 100dvh;
  margin-inline: auto;
  padding: 2rem 1.25rem;
}

.welcome h1 { font-size: clamp(1.9rem, 4vw, 2.5rem) }
.emblem { width: 3.5rem; height: 3.5rem; color: var(--primary-text) }
.lead { font-size: 1.2rem; color: var(--muted-foreground) }
ol { display: grid; gap: .6rem; padding-inline-start: 1.4rem }
li::marker { color: var(--primary-text); font-weight: 700 }
