ul { margin: 0; padding: 0; list-style: none }
.candidates { display: flex; flex-wrap: wrap; gap: .6rem 1.5rem }
.heading:not(:first-child) { margin-top: 1rem }
.statements { display: grid; grid-template-columns: repeat(auto-fill, minmax(min(100%, 17rem), 1fr)); gap: 1.25rem }
.statements > li { display: grid; gap: .4rem; align-content: start }
li { margin: 0 }
