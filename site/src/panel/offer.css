div { outline: none }
p { display: flex; align-items: center; min-height: 2rem; margin: .4rem 0 0; color: var(--mist) }
