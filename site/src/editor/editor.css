.editor { width: 48rem; max-width: calc(100vw - 1rem); margin-top: 4vh; max-height: 92vh }
form { max-width: none }
h2 { margin: 0; font: 600 1.5rem var(--font-heading); overflow-wrap: anywhere }
.basics { display: grid; grid-template-columns: repeat(auto-fit, minmax(9rem, 1fr)); gap: .6rem }
.sharing { display: flex; flex-wrap: wrap; align-items: center; gap: 0 .7rem }
.sharing small { color: var(--mist) }
.danger { margin-right: auto }
