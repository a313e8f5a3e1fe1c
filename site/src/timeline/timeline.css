.timeline {
  position: relative;
  grid-column: 1;
  display: grid;
  grid-template-columns: 9.4rem minmax(0, 1fr);
  align-items: center;
  gap: 2px 1.7rem;
  padding: .5rem 2rem .4rem .6rem;
  border-top: 1px solid var(--rule);
  background: var(--panel);
  user-select: none;
}

.caption { margin: 0; color: var(--mist); text-align: right; white-space: nowrap }
.caption:has(button) { display: flex; align-items: center; justify-content: space-between }
.caption b { color: var(--chalk); font-variant-numeric: tabular-nums }
.caption.small { font-size: .72rem }

/* The browser's slider does the work unseen. It overhangs by half a thumb, so that its values line
   up with the hours. */
.slider { position: relative; height: 2rem }
.slider::before { content: ""; position: absolute; inset: var(--track) 0 auto; border-top: 2px solid var(--rule) }
.slider input {
  position: absolute;
  z-index: 3;
  inset: 0 auto 0 calc(var(--thumb) / -2);
  width: calc(100% + var(--thumb));
  max-width: none;
  height: 100%;
  margin: 0;
  opacity: 0;
  appearance: none;
  cursor: ew-resize;
}
.slider input::-webkit-slider-thumb { appearance: none; width: var(--thumb); height: 2rem }
.slider input::-moz-range-thumb { width: var(--thumb); height: 2rem; border: 0 }
.slider:has(:focus-visible) .thumb { outline: 2px solid var(--chalk); outline-offset: 2px }

.thumb { position: absolute; z-index: 2; top: var(--track); width: var(--thumb); border-radius: 1rem; translate: -50% -46% }

.rain { --thumb: 3.3rem; --track: 1rem }
.rain .thumb { display: flex; align-items: center; justify-content: center; height: 1.6rem; background: var(--rain); color: var(--night); box-shadow: 0 0 14px #8cc4ff77 }
.dry .rain .thumb { background: var(--mist); box-shadow: none }

.hours { --thumb: .85rem; --track: .5rem }
.hours .thumb { height: var(--thumb); background: var(--chalk) }
.hours small { position: absolute; bottom: 0; translate: -50%; color: var(--mist); font-size: .68rem; white-space: nowrap }

.risks { position: relative; height: 1.4rem; margin-bottom: .25rem; border-bottom: 1px solid #7fe0b055 }
.risks i { position: absolute; bottom: 0; width: calc(.6% + 1px); translate: -50%; border-top: 2px solid var(--amber); background: #5c4523 }
.risks p { margin: 0; color: var(--fine); font-size: .78rem }

.overlay { position: absolute; grid-column: 2 / 3; inset: 1.6rem 0 1.9rem; pointer-events: none }
.shower { position: absolute; inset: 0; border-left: 2px solid var(--rain); background: repeating-linear-gradient(108deg, #8cc4ff1c 0 1px, #8cc4ff09 1px 9px) }
.now { position: absolute; inset-block: 2.3rem 0; border-left: 1px solid var(--chalk) }

@media (max-width: 75rem) {
  .hours small:nth-of-type(odd) { display: none }
}

/* On a phone, each caption goes above its track. */
@media (max-width: 40rem) {
  .timeline { grid-template-columns: 2rem minmax(0, 1fr); column-gap: .5rem; padding-right: 1.7rem }
  .caption { grid-column: 1 / -1; text-align: left }
  .caption:has(button) { justify-content: start; gap: .6rem; margin-top: .4rem }
  .slider, .risks { grid-column: 2 }
  .overlay { grid-row: 5 / 11; inset: 0 }
  .now { top: 0 }
}
