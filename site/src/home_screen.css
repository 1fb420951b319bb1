.elections { display: grid; gap: 1rem; padding: 0; list-style: none }
.elections > li { margin: 0 }
h2 a { color: inherit; text-decoration: none }
h2 a:hover { text-decoration: underline }
