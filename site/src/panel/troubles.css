.troubles { display: grid; grid-template-columns: minmax(0, 1fr); gap: .6rem; outline: none }

article { padding: .65rem .8rem; border: 1px solid #ffb43a55; border-radius: .6rem; background: #ffb43a0d }
h3 { display: flex; align-items: baseline; gap: .45rem; margin: 0; font-size: 1.1rem }
h3 span + span { overflow-wrap: anywhere }
h3 small { margin-left: auto; color: var(--mist); font: .78rem var(--font-sans); white-space: nowrap }
ul { display: grid; gap: .25rem; margin: .4rem 0 0; padding: 0; list-style: none; line-height: 1.35; text-wrap: pretty; overflow-wrap: anywhere }
p { margin: .35rem 0 0; color: var(--mist); font-size: .82rem }
article :global(button) { margin-top: .55rem }

.tray { display: flex; flex-wrap: wrap; align-items: center; gap: .35rem }
h4 { margin: 0 auto 0 0; color: var(--mist); font: .85rem var(--font-sans) }
.tray button { max-width: 100%; border: 1px dashed var(--class); border-radius: 1rem; background: none; color: var(--class); cursor: grab; touch-action: none }
.tray span { overflow: hidden; text-overflow: ellipsis }
