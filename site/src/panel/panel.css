aside {
  grid-area: 2 / 2 / 4;
  display: flex;
  flex-direction: column;
  min-height: 0;
  border-left: 1px solid var(--rule);
  background: var(--panel);
}

header { --tone: var(--fine); padding: .7rem 1rem; background: linear-gradient(color-mix(in srgb, var(--tone) 11%, transparent), transparent) }
header.troubled { --tone: var(--amber) }
header p { display: flex; flex-wrap: wrap; align-items: center; gap: .35rem; min-height: 1.8rem; margin: 0; color: var(--mist) }
header button { margin-left: auto }
h2 { margin: 0; color: var(--tone); font: 600 1.8rem/1.25 var(--font-heading) }

.topics { flex: none; padding-inline: 1rem }
.details { flex: 1; margin: 0; min-height: 0; padding: .8rem 1rem 1rem; overflow-y: auto }

@media (max-width: 60rem) {
  aside { grid-area: auto; border: 0; border-top: 1px solid var(--rule) }
}
