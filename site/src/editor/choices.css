fieldset { display: grid; grid-template-columns: repeat(auto-fill, minmax(9.6rem, 1fr)); gap: .35rem; margin: 0; padding: 0; border: 0 }
legend { margin-bottom: .4rem; padding: 0; color: var(--mist) }
label { display: flex; align-items: center; gap: .5rem; margin: 0; padding: .35rem .55rem; border: 1px solid var(--rule); border-radius: .5rem; cursor: pointer }
label:has(:checked) { border-color: var(--rain); background: #8cc4ff18 }
input { flex: none; margin: 0 }
b { display: flex; align-items: center; gap: .35rem; font-weight: 500 }
small { display: block; color: var(--amber); font-size: .75rem; line-height: 1.25; overflow-wrap: anywhere }
small.works { color: var(--fine) }
