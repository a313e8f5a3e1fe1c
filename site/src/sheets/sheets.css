header { display: flex; flex-direction: row; flex-wrap: wrap; align-items: center; gap: .5rem }
h2 { margin: 0 auto 0 0; font: 600 1.5rem var(--font-heading) }
.alert { overflow-wrap: anywhere }

@media screen {
  .sheets { width: 54rem; max-width: calc(100vw - 1rem) }
  .sheets > :global(*) { flex: none }
}

@media print {
  .sheets { display: block }
  p { margin-block: .8rem }
  button, .segmented { display: none }
}
