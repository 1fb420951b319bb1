.committee {
  display: grid;
  grid-template-columns: repeat(auto-fit, minmax(10rem, 1fr));
  gap: .75rem;
  padding: 0;
  list-style: none;
}

li { display: grid; justify-items: center; align-content: start; gap: .6rem; margin: 0; text-align: center; overflow-wrap: anywhere }
.title { color: var(--primary-text); font-size: .8rem; font-weight: 700; letter-spacing: .06em; text-transform: uppercase }
.portrait { display: grid; place-items: center; width: 3.75rem; height: 3.75rem; font-size: 1.3rem }
.holder { font: 700 1.25rem var(--font-heading) }
.badge { white-space: normal }

.vacant { border-style: dashed; background: none; color: var(--muted-foreground) }
.vacant .portrait { border-radius: 50%; background: var(--muted) }
