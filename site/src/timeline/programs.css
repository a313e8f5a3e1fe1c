.class { margin: 0; text-align: right; font-size: .8rem; white-space: nowrap }
.class b { display: inline-block; width: 2rem; color: var(--class) }
.class small { color: var(--mist); font-size: .72rem }
.program { position: relative; height: 1.25rem; border-radius: 4px; background: #ffffff06 }

.bar {
  position: absolute;
  inset-block: 0;
  display: flex;
  align-items: center;
  justify-content: start;
  gap: .25rem;
  min-height: 0;
  padding: 0 .35rem;
  overflow: hidden;
  border: 1px solid color-mix(in srgb, var(--class) 45%, var(--panel));
  border-radius: 4px;
  background: color-mix(in srgb, var(--class) 17%, var(--panel));
  color: var(--class);
  font-size: .75rem;
  white-space: nowrap;
  cursor: grab;
  touch-action: none;
}

.bar span { overflow: hidden; text-overflow: ellipsis }
.bar :global(svg) { flex: none; width: .8rem; height: .8rem }
.bar.unplaced { border: 1px dashed var(--class); background: none }
.bar.troubled { border-color: var(--amber); box-shadow: 0 0 9px #ffb43aaa, inset 0 0 0 1px var(--amber) }

@media (max-width: 40rem) {
  .class small { display: none }
  .program { height: 1.7rem }
  .bar { padding: 0 .2rem; font-size: .68rem }
  .bar :global(svg) { display: none }
}

@media (max-height: 47rem) and (min-width: 60rem) {
  .class, .bar { line-height: 1 }
  .program { height: 1rem }
}
