ul { display: grid; margin: 0; padding: 0; list-style: none }
li { margin: 0 }

.scores { gap: 1rem }
.score { display: flex; flex-wrap: wrap; align-items: center; gap: .35rem .75rem; --ink: var(--input) }
.score.winner { --ink: var(--primary-text); font-weight: 600 }
.figures { display: flex; align-items: baseline; gap: .6rem; margin-inline-start: auto; font-weight: 400 }

.bar {
  display: flex;
  flex-basis: 100%;
  height: .7rem;
  overflow: hidden;
  border-radius: 4px;
  background: var(--muted);
  print-color-adjust: exact;
}

.own { background: var(--ink) }
.passed { background: repeating-linear-gradient(120deg, var(--ink) 0 3px, color-mix(in srgb, var(--ink) 35%, var(--card)) 3px 7px) }
@media (prefers-reduced-motion: no-preference) { .own, .passed { transition: width .4s } }

.remarks { gap: .2rem; padding-top: .75rem; border-top: 1px solid var(--border); font-size: .92rem }

.seat > .stack { padding-block: .25rem .5rem }
.seat .remarks, .turns + .remarks { padding-top: 0; border-top: 0 }
summary { gap: .6rem }
.turn { flex: none; min-width: 3.4rem }
.elected { flex: 1; min-width: 0; overflow-wrap: anywhere }
.withheld ul { display: flex; flex-wrap: wrap; gap: .6rem 1.5rem; font-weight: 600 }
