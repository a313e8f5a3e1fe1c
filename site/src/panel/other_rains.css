/* It keeps its line when it's empty, so that no button moves as an answer comes. */
small { display: block; min-height: 1lh; margin: .2rem 0 -.3rem; color: var(--amber); font-size: .82rem }
small[aria-busy="true"] { color: var(--mist) }
