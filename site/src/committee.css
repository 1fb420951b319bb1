.committee {
  display: grid;
  grid-template-columns: repeat(auto-fit, minmax(10rem, 1fr));
  gap: .75rem;
  padding: 0;
  list-style: none;
}

.card { display: grid; justify-items: center; align-content: start; gap: .6rem; margin: 0; text-align: center; overflow-wrap: anywhere }
.title { color: var(--primary-text); font-size: .8rem; font-weight: 700; letter-spacing: .06em; text-transform: uppercase }
.portrait { display: grid; place-items: center; width: 3.75rem; height: 3.75rem; font-size: 1.3rem }
.holder { font: 700 1.25rem var(--font-heading) }
.badge { white-space: normal }

.vacant { border-style: dashed; background: none; color: var(--muted-foreground) }
.vacant .portrait { border-radius: 50%; background: var(--muted) }

/* An office with several seats has a row to itself, and the others fill theirs. */
.committee:has(.several) { display: flex; flex-wrap: wrap }
.card { flex: 1 1 10rem }
.several { flex-basis: 100%; justify-items: stretch; text-align: start }
.several ul { display: grid; grid-template-columns: repeat(auto-fill, minmax(min(100%, 17rem), 1fr)); gap: .75rem 1.5rem; padding: 0; list-style: none }
.several li { display: flex; align-items: center; gap: .75rem; margin: 0; border: 0 }
.several li > div { display: flex; flex-wrap: wrap; align-items: center; gap: .1rem .6rem; min-width: 0 }
.several .portrait { flex: none; width: 2.5rem; height: 2.5rem; font-size: 1rem }
.several .holder { font-size: 1.1rem }
.several .limit { flex-basis: 100% }
